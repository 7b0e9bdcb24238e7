// The end of a walk: everyone's pairs, their scores, and who won.
import icons { Icon }
import router
import ../../share/braid { Braid }
import ../../share/dogs { Pair }
import ../../share/scoring { Standing, twists }
import ../../src/rematch
import ../../src/walks { ShownWalk }
import ./dog_faces { PairPortrait }
import ./name_view { Name }
import ./verdict { Verdict }
import ./wording { plain, signed }

pub view Results(walk: ShownWalk) {
  live tangle = Braid.after(walk.crossings)
  live hands = walk.seats.map(seat => seat.hand else panic("a finished walk shows every hand"))
  live standings = scoring.standings(@hands, @tangle).sorted_by(standing => standing.place)
  live winners = @standings.filter(it => it.place == 1).map(it => walk.seats[it.seat])

  <section class="card stack">
    // A match keeps the trophy for its own winner, who is then the only one to be read out.
    if walk.scoreboard is some(board) {
      <h2 class="lesser-verdict" role={if board.progress != :played_out { "status" }}>
        "This walk: " <Verdict winners={@winners}/>
      </h2>
    } else {
      <h2 class="verdict" role="status">
        <Icon name={icons.trophy}/><Verdict winners={@winners}/>
      </h2>
    }
    <ol class="standings">
      for standing in @standings key standing.seat {
        <StandingRow standing={standing} name={walk.seats[standing.seat].name} braid={@tangle}/>
      }
    </ol>
    if walk.may_walk_again { <WalkAgainButton walk={walk}/> }
  </section>
}

view WalkAgainButton(walk: ShownWalk) {
  <button
    class="primary"
    on.click={
      id = await Server.rematch.walk_again(walk.id)
      router.push("/walks/{id}")
    }
  >
    if walk.rematch_host is some(host) {
      <span>"Join " <Name name={host}/>"'s next walk"</span>
    } else {
      "Walk again"
    }
  </button>
}

view StandingRow(standing: Standing, name: Str, braid: Braid) {
  live hand = standing.hand

  <li class.winner={standing.place == 1}>
    <span class="place">"{standing.place}"</span>
    <h3><Name name={name}/></h3>
    <b class="total">{plain(standing.score)}</b>
    <div class="pairs">
      <Revealed
        class="revealed entwine"
        label="Entwine"
        pair={@hand.entwine}
        points={twists(braid, @hand.entwine)}
      />
      <Revealed
        class="revealed apart"
        label="Keep apart"
        pair={@hand.apart}
        points={-twists(braid, @hand.apart)}
      />
    </div>
  </li>
}

view Revealed(label: Str, pair: Pair, points: Int, ...div) {
  <div ...>
    <PairPortrait pair={pair}/>
    <span class="words"><small>"{label} "</small>{pair.title()}</span>
    <b>" {signed(points)}"</b>
  </div>
}
