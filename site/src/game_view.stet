// A walk that has set off.
import avatar { Avatar }
import ../../share/braid { Braid }
import ../../src/walks { Seat, ShownWalk }
import ./crossing_log { CrossingLog }
import ./park { Park }

pub view Game(walk: ShownWalk) {
  live tangle = Braid.after(walk.crossings)

  <div class="board">
    <div class="board-top stack">
      <TurnOrder seats={walk.seats}/>
    </div>
    <div class="board-park">
      <Park braid={@tangle}/>
    </div>
    <div class="board-rest stack">
      <CrossingLog walk={walk} braid={@tangle}/>
    </div>
  </div>
}

view TurnOrder(seats: [Seat]) {
  <ol class="turn-order" aria-label="Order of turns">
    for seat in seats {
      <li aria-current={if seat.is_next { "step" }}>
        <Avatar name={seat.name}/>
        <span class="player">
          {seat.name} if seat.is_mine { " (you)" }
        </span>
      </li>
    }
  </ol>
}
