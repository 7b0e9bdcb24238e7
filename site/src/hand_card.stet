// A player's own secret pairs, and what they're worth so far.
import icons { Icon }
import storage
import ../../share/braid { Braid }
import ../../share/dogs { Pair }
import ../../share/scoring { Hand, twists }
import ../../share/totals { Outlook }
import ../../src/walks { ShownWalk }
import ./dog_faces { PairPortrait }
import ./wording { ordinal, plain, signed }

// The pairs can be covered up, for when a friend is sitting close enough to peek. Of the browser's
// areas, only `:unsent` is each account's own and also outlasts a sign-out.
live cover = storage.slot("covered", false, area: :unsent)
pub live is_covered = @cover.value

pub view HandCard(walk: ShownWalk, hand: Hand, braid: Braid) {
  live score = hand.score(braid)

  <section class="card stack">
    <div class="row">
      <h2>"Your secret pairs"</h2>
      <button class="ghost small end" on.click={@cover.set(not @is_covered)}>
        <Icon name={if @is_covered { icons.eye } else { icons.eye_off }}/>
        if @is_covered { "Show" } else { "Cover" }
      </button>
    </div>
    if not @is_covered {
      <div class="goals">
        <Goal
          class="goal entwine"
          label="Entwine"
          pair={hand.entwine}
          points={twists(braid, hand.entwine)}
          hint={winding_hint(braid.count(hand.entwine))}
        />
        <Goal
          class="goal apart"
          label="Keep apart"
          pair={hand.apart}
          points={-twists(braid, hand.apart)}
          hint={unwinding_hint(braid.count(hand.apart))}
        />
      </div>
      <p class="score">
        "If the walk ended now, you'd score " <b>{plain(@score)}</b> "."
      </p>
      if walk.scoreboard is some(board) and walk.seats.find_where(it => it.is_mine) is some(seat) {
        <OutlookLine outlook={totals.outlook(board.tallies, seat, @score)}/>
      }
    }
  </section>
}

// This may not be the place that they'd end up in, so it has to say what it's measured against.
view OutlookLine(outlook: Outlook) {
  <p class="outlook">
    "Your match total would be " <b>{plain(outlook.total)}</b> ". That's "
    <b>
      if outlook.is_shared { "a shared " }
      "{ordinal(outlook.place)} place"
    </b>
    " against the others' finished walks, as their scores in this one are secret."
  </p>
}

// The same way that made a pair's count winds it tighter, and the other way unwinds it.
fn winding_hint(count: Int) -> Str {
  if count == 0 { return "Either way starts it" }
  if count > 0 { "“Over” winds tighter" } else { "“Under” winds tighter" }
}

fn unwinding_hint(count: Int) -> Str {
  if count == 0 { return "Free of each other" }
  if count > 0 { "“Under” unwinds them" } else { "“Over” unwinds them" }
}

view Goal(label: Str, pair: Pair, points: Int, hint: Str, ...div) {
  <div ...>
    <h3>{label}</h3>
    <div class="worth">
      <b class="points">{signed(points)}</b>
      <small>
        if points.abs() == 1 { "point" } else { "points" }
      </small>
    </div>
    <PairPortrait pair={pair}/>
    <p>{pair.title()}</p>
    <small class="hint">{hint}</small>
  </div>
}

expect winding_hint(-2).contains("Under") and winding_hint(1).contains("Over")
expect unwinding_hint(-2).contains("Over") and unwinding_hint(1).contains("Under")
