// Choosing a crossing, and then making it. Each pair of buttons stands over the gap that it's for.
import ../../share/braid { Braid, Crossing, Knot, Way, crossings_in_a_walk }
import ../../src/turns
import ../../src/walks { ShownWalk }
import ./name_view { Name }
import ./wording { signed }

pub view TurnControls(walk: ShownWalk, braid: Braid, chosen: Crossing?, on.choose: Crossing) {
  live next = walk.seats.first_where(seat => seat.is_next)
  live is_my_turn = @next?.is_mine == true

  <div class="prompt" class.mine={@is_my_turn} tabindex="-1">
    <div role="status">
      <small>"Crossing {braid.knots.size + 1} of {crossings_in_a_walk}"</small>
      if chosen is some(crossing) {
        knot = braid.knot(crossing)
        count = braid.count(knot.pair())
        <h2>{knot.title()}</h2>
        <p>"Their count goes from {signed(count)} to {signed(count + crossing.way.twist)}."</p>
      } else if @is_my_turn {
        <h2>"Your turn"</h2>
        <p>"Pick two neighbors. Does the left leash go over or under?"</p>
      } else {
        <h2><Name name={@next?.name else ""}/>" is choosing"</h2>
        if braid.knots.last() is some(last) { <p>"The last crossing was {last.title()}."</p> }
      }
    </div>
    if chosen is some(crossing) {
      <button
        on.click={await Server.turns.cross(walk.id, braid.knots.size, crossing.gap, crossing.way)}
      >
        "Cross them"
      </button>
    }
  </div>
  <div class="choices" role="group" aria-label="Crossings">
    for gap in 0..=4 {
      for way in Way.all {
        crossing = Crossing { gap, way }
        <button
          class="plain"
          aria-label={braid.knot(crossing).title()}
          aria-pressed={chosen == crossing}
          title={if not braid.allows(crossing) { "That would undo the last crossing." }}
          class.undoing={not braid.allows(crossing)}
          disabled={not @is_my_turn or not braid.allows(crossing)}
          on.click={on.choose(crossing)}
        >
          <KnotIcon knot={braid.knot(crossing)}/>
          {way.name}
        </button>
      }
    }
  </div>
}

// A small picture of the crossing, as it would look in the braid.
view KnotIcon(knot: Knot) {
  <svg viewBox="0 0 32 20" aria-hidden="true">
    left = (knot.left, "M6 18L26 2")
    right = (knot.right, "M26 18L6 2")
    (top, bottom) = if knot.crossing.way == :over { (left, right) } else { (right, left) }
    <path class="dog-{bottom.0.name}" d={bottom.1}/>
    <path class="band" d={top.1}/>
    <path class="dog-{top.0.name}" d={top.1}/>
  </svg>
}
