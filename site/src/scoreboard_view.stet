// How a match stands, and at its end who won it.
import fields
import icons { Icon }
import extra/data_table { column }
import ../../share/totals { Tally }
import ../../src/scoreboard { Scoreboard }
import ../../src/walks { Seat, ShownWalk }
import ./name_view { Name }
import ./verdict { Verdict }
import ./wording { ordinal, plain }

data Row { seat: Seat, tally: Tally }

Row is fields.Fields

pub view MatchScores(walk: ShownWalk, board: Scoreboard) {
  // The sort is stable, so those who share a place stay in the order of their turns.
  live rows = List
    .filled_by(walk.seats.size, i => Row { seat: walk.seats[i], tally: board.tallies[i] })
    .sorted_by(row => row.tally.place)

  // The column of each finished walk is named by that walk's position in `scores`.
  live walk_columns = List.filled_by(
    board.tallies[0].scores.size,
    i => column("{i}", "Walk {i + 1}", numeric: true, has_data: false),
  )
  live columns = [
    column("place", "Place", numeric: true, has_data: false),
    column("name", "Player", cell_class: "wrap", has_data: false),
  ]
    + @walk_columns
    + [column("total", "Total", numeric: true, has_data: false)]
  live table = data_table.table(@rows, row => row.seat.player, @columns)
  live is_won = board.progress == :played_out

  <section class="card stack scoreboard">
    if @is_won {
      winners = @rows.filter(row => row.tally.place == 1).map(row => row.seat)
      <h2 class="match-verdict" role="status">
        <Icon name={icons.trophy}/><Verdict winners={winners} is_match={true}/>
      </h2>
    } else {
      <h2>"Scoreboard"</h2>
    }
    if board.progress == :called_off {
      <p class="alert warning">"This match was called off, with no winner."</p>
    }
    <data_table.Table table={@table} label="Scoreboard" cards={false}>
      view header(index, heading) {
        if heading.field.to_int() is some(i) {
          <th scope="col" class="walk-heading" aria-label={heading.label}>
            <span class="wide-only">"Walk "</span>
            "{i + 1}"
          </th>
        } else {
          <data_table.Header table={@table} index={index} column={heading}/>
        }
      }
      view cell(row, field) {
        match field {
          "place" => <span class="badge" class.success={@is_won and row.tally.place == 1}>
            {ordinal(row.tally.place)}
          </span>
          "name" => <span>
            <Name name={row.seat.name} is_mine={row.seat.is_mine}/>
            <small>" {row.tally.wins} won"</small>
          </span>
          "total" => <b>{plain(row.tally.total)}</b>
          else => "{plain(row.tally.scores[field.to_int() else never])}"
        }
      }
    </data_table.Table>
    <div class="row walk-links" role="navigation" aria-label="This match's walks">
      for i, id in board.walk_ids key id {
        <a href="/walks/{id}" aria-current={if id == walk.id { "page" }}>
          "Walk {i + 1}"
        </a>
      }
    </div>
  </section>
}
