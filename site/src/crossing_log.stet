// Who made each crossing, which is all that anyone has to guess the others' pairs from.
import ../../share/braid { Braid }
import ../../src/walks { ShownWalk }
import ./dog_faces { Portrait }
import ./name_view { Name }

pub view CrossingLog(walk: ShownWalk, braid: Braid) {
  <section class="card stack">
    <h2>"Who crossed whom"</h2>
    if braid.knots.is_empty() {
      <p class="muted">"Not a tangle in sight, so far."</p>
    } else {
      <ol class="log">
        for turn, knot in reverse braid.knots key turn {
          <li>
            <span class="muted number">"{turn + 1}. "</span>
            <Portrait dog={knot.left}/>
            <Portrait dog={knot.right}/>
            <span class="knot">{knot.title()}</span>
            <span class="muted maker">
              " by "
              if walk.squirrel_turns.has(turn) { "a squirrel, for " }
              <Name name={walk.seats[turn % walk.seats.size].name}/>
            </span>
          </li>
        }
      </ol>
    }
  </section>
}
