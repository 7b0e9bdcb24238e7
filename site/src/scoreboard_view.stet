// How a match stands, and at its end who won it.
import fields
import icons { Icon }
import extra/data_table { column }
import ../../share/totals { Tally }
import ../../src/scoreboard { Scoreboard }
import ../../src/walks { Seat, ShownWalk }
import ./name_view { Name, Names }
import ./wording { ordinal, plain }

data Row {
  player: Text,
  name: Text,
  is_mine: Bool,
  place: Int,
  scores: List<Int>,
  total: Int,
  wins: Int,
}

Row is fields.Fields

pub view MatchScores(walk: ShownWalk, board: Scoreboard) {
  live rows = List.filled_by(walk.seats.size, seat => {
    Tally { scores, total, wins, place } = board.tallies[seat]
    Seat { player, name, is_mine, .. } = walk.seats[seat]
    Row { player, name, is_mine, place, scores, total, wins }
  })

  // The column of each finished walk is named by that walk's position in `scores`.
  live walk_columns = List.filled_by(
    board.tallies[0].scores.size,
    i => column("{i}", "Walk {i + 1}", numeric: true, has_data: false),
  )
  live columns = [
    column("place", "Place", sortable: false),
    column("name", "Player", sortable: false, cell_class: "wrap"),
  ]
    + @walk_columns
    + [column("total", "Total", sortable: false)]
  live table = data_table.table(@rows.sorted_by(row => row.place), row => row.player, @columns)
  live is_won = board.progress == :played_out

  <section class="card stack scoreboard">
    if @is_won {
      winners =
        walk.seats.filter(seat => @rows.any(row => row.player == seat.player and row.place == 1))
      <h2 class="match-verdict" role="status">
        <Icon name={icons.trophy}/><Verdict winners={winners}/>
      </h2>
    } else {
      <h2>"Scoreboard"</h2>
    }
    if board.progress == :called_off {
      <p class="alert warning">"This match was called off, with no winner."</p>
    }
    <data_table.Table table={@table} label="Scoreboard" cards={false}>
      view header(index, heading) {
        if heading.field.to_int() is some(i) {
          <th scope="col" class="walk-heading" aria-label={heading.label}>
            <span class="wide-only">"Walk "</span>
            "{i + 1}"
          </th>
        } else {
          <data_table.Header table={@table} index={index} column={heading}/>
        }
      }
      view cell(row, field) {
        match field {
          "place" => <span class="badge" class.success={@is_won and row.place == 1}>
            {ordinal(row.place)}
          </span>
          "name" => <span>
            <Name name={row.name} is_mine={row.is_mine}/>
            <small>" {row.wins} won"</small>
          </span>
          "total" => <b>{plain(row.total)}</b>
          else => "{plain(row.scores[field.to_int() else never])}"
        }
      }
    </data_table.Table>
    <div class="row walk-links" role="navigation" aria-label="This match's walks">
      for i, id in board.walk_ids key id {
        <a href="/walks/{id}" aria-current={if id == walk.id { "page" }}>
          "Walk {i + 1}"
        </a>
      }
    </div>
  </section>
}

view Verdict(winners: [Seat]) {
  <span>
    match winners {
      [winner] if winner.is_mine => "You win the match!"
      [winner] => { <Name name={winner.name}/>" wins the match!" }
      else => {
        <Names names={winners.map(seat => seat.name)}/>" win the match!"
      }
    }
  </span>
}
