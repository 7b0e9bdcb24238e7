// A player's own secret pairs, and what they're worth so far.
import icons { Icon }
import ../../share/braid { Braid }
import ../../share/dogs { Pair }
import ../../share/scoring { Hand, twists }
import ./dog_faces { PairPortrait }
import ./wording { plain, signed }

// The pairs can be covered up, for when a friend is sitting close enough to peek.
pub view HandCard(hand: Hand, braid: Braid, edit is_covered: Bool) {
  <section class="card stack">
    <div class="row">
      <h2>"Your secret pairs"</h2>
      <button class="ghost small end" on.click={@is_covered = not @is_covered}>
        <Icon name={if @is_covered { icons.eye } else { icons.eye_off }}/>
        if @is_covered { "Show" } else { "Cover" }
      </button>
    </div>
    if not @is_covered {
      <div class="goals">
        <Goal
          class="goal entwine"
          label="Entwine"
          pair={hand.entwine}
          points={twists(braid, hand.entwine)}
        />
        <Goal
          class="goal apart"
          label="Keep apart"
          pair={hand.apart}
          points={-twists(braid, hand.apart)}
        />
      </div>
      <p class="score">
        "If the walk ended now, you'd score " <b>{plain(hand.score(braid))}</b> "."
      </p>
    }
  </section>
}

view Goal(label: Str, pair: Pair, points: Int, ...div) {
  <div ...>
    <h3>{label}</h3>
    <b class="points">{signed(points)}</b>
    <PairPortrait pair={pair}/>
    <p>{pair.title()}</p>
  </div>
}
