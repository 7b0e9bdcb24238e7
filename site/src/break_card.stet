// The break between two walks of a match: who isn't ready, and the ways to go on.
import ../../src/breaks
import ../../src/walks { ShownWalk }
import ./name_view { Names }
import ./wording { rounded_up, walk_number }

pub view BreakCard(walk: ShownWalk) {
  live awaited = walk.seats.filter(seat => seat.is_awaited)

  <section class="card stack">
    <h2>"Next up: {walk_number(walk.number + 1, walk.length)}"</h2>
    <p class="awaited" role="status">
      "Not ready yet: "
      <Names names={@awaited.map(seat => seat.name)} own={@awaited.find_where(it => it.is_mine)}/>
    </p>
    <div class="row" tabindex="-1">
      if @awaited.any(seat => seat.is_mine) {
        <button class="primary" on.click={await Server.breaks.ready(walk.id)}>"Ready"</button>
      } else {
        <span class="status success">"You're ready"</span>
      }
      if walk.seconds_left == 0 {
        <button class="end" on.click={await Server.breaks.deal_now(walk.id)}>"Deal now"</button>
      }
    </div>
    if walk.seconds_left > 0 and walk.seats.count(seat => not seat.is_bot) > 1 {
      <small>"In under {rounded_up(walk.seconds_left)}, anyone may deal without waiting."</small>
    }
  </section>
}
