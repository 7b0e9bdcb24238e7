// A walk that has set off, while it lasts and once it has ended.
import ../../share/braid { Braid, Crossing, crossings_in_a_walk }
import ../../share/dogs { Pair }
import ../../src/walks { Seat, ShownWalk }
import ./break_card { BreakCard }
import ./crossing_log { CrossingLog }
import ./hand_card { HandCard }
import ./name_view { Name, NameAvatar }
import ./park { Park }
import ./replay { Replay }
import ./results { Results }
import ./scoreboard_view { MatchScores }
import ./turn_clock { TurnClock }
import ./turn_controls { TurnControls }
import ./twist_chart { TwistChart }

// A crossing that has been picked but not yet made. It's only good for the turn it was picked on.
data Choice { turn: Int, crossing: Crossing }

pub view Game(walk: ShownWalk) {
  live tangle = Braid.after(walk.crossings)
  live hand = walk.seats.first_where(seat => seat.is_mine)?.hand
  var choice: Choice? = none
  live chosen = if @choice?.turn == walk.crossings.size { @choice?.crossing } else { none }
  var traced: Pair? = none
  live focus = if @traced is none {
    @chosen.map(crossing => @tangle.knot(crossing).pair())
  } else {
    @traced
  }

  fn choose(crossing: Crossing) {
    @choice = Choice { turn: walk.crossings.size, crossing }
    @traced = none
  }

  <div class="board">
    <div class="board-top stack">
      <TurnOrder seats={walk.seats}/>
      <TurnClock walk={walk}/>
      if @hand is some(hand) {
        <HandCard walk={walk} hand={hand} braid={@tangle}/>
      }
    </div>
    <div class="board-park">
      <TurnControls walk={walk} braid={@tangle} chosen={@chosen} on.choose={choose(value)}/>
      <Park braid={@tangle} focus={@focus}/>
    </div>
    <div class="board-rest stack">
      <TwistChart
        braid={@tangle}
        hand={if hand_card.is_covered { none } else { @hand }}
        traced={edit @traced}
      />
      if walk.scoreboard is some(board) { <MatchScores walk={walk} board={board}/> }
      <CrossingLog walk={walk} braid={@tangle}/>
    </div>
  </div>
}

pub view FinishedGame(walk: ShownWalk) {
  var shown = crossings_in_a_walk
  var traced: Pair? = none
  live tangle = Braid.after(walk.crossings[..@shown])
  live hand = walk.seats.first_where(seat => seat.is_mine)?.hand

  <div class="board">
    <div class="board-top stack">
      if walk.is_in_break { <BreakCard walk={walk}/> }
      if walk.scoreboard is some(board) { <MatchScores walk={walk} board={board}/> }
      <Results walk={walk}/>
    </div>
    <div class="board-park">
      <Replay shown={edit @shown}/>
      <Park braid={@tangle} focus={@traced}/>
    </div>
    <div class="board-rest stack">
      <TwistChart braid={@tangle} hand={@hand} traced={edit @traced}/>
      <CrossingLog walk={walk} braid={@tangle}/>
    </div>
  </div>
}

view TurnOrder(seats: [Seat]) {
  <ol class="turn-order" aria-label="Order of turns">
    for seat in seats {
      <li aria-current={if seat.is_next { "step" }}>
        <NameAvatar class="wide-only" name={seat.name}/>
        <span class="player"><Name name={seat.name} is_mine={seat.is_mine}/></span>
      </li>
    }
  </ol>
}
