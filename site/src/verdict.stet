// Who has won a walk or a match.
import ../../src/walks { Seat }
import ./name_view { Name, Names }

pub view Verdict(winners: [Seat], is_match: Bool = false) {
  (what, shared) = if is_match { (" the match", "win the match") } else { ("", "share the win") }

  <span>
    match winners {
      [winner] if winner.is_mine => "You win{what}!"
      [winner] => { <Name name={winner.name}/>" wins{what}!" }
      else => {
        <Names names={winners.map(seat => seat.name)}/>" {shared}!"
      }
    }
  </span>
}
