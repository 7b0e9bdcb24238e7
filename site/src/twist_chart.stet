// Every pair's count, laid out like the distances on a road map.
import ../../share/braid { Braid }
import ../../share/dogs { Dog, Pair }
import ../../share/scoring { Hand }
import ./dog_faces { Portrait }
import ./wording { signed }

// The pairs in `hand` are marked. Pressing a count picks its pair to be `traced` in the drawing.
pub view TwistChart(braid: Braid, hand: Hand?, edit traced: Pair?) {
  <section class="card stack">
    <hgroup>
      <h2>"Twists"</h2>
      <p>
        "Only a count's size scores, so −2 is as tangled as +2. Press one to trace its leashes."
      </p>
    </hgroup>
    <div class="chart">
      for second in Dog.all[1..] {
        <div class="label row-label"><Portrait dog={second}/>{second.title}</div>
        for first in Dog.all[..Int(second)] {
          pair = Pair { first, second }
          count = braid.count(pair)
          <button
            class="plain count"
            class.free={count == 0}
            class.entwine={hand?.entwine == pair}
            class.apart={hand?.apart == pair}
            aria-label="{pair.title()}: {signed(count)}"
            aria-pressed={@traced == pair}
            on.click={@traced = if @traced == pair { none } else { pair }}
          >
            {signed(count)}
          </button>
        }
      }
      <div class="row-label"></div>
      for first in Dog.all[..5] {
        <div class="label"><Portrait dog={first}/>{first.title}</div>
      }
    </div>
  </section>
}
