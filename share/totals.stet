// Adding up a match.
import ./scoring

// How one player stands. `scores` has one for each finished walk.
pub data Tally { scores: List<Int>, total: Int, wins: Int, place: Int }

// Each of `walks` has the scores of a finished walk, by seat. So does the result.
pub fn tallies(seats: Size, walks: [List<Int>]) -> List<Tally> {
  claim result.size == seats
  claim every seat in 0..seats {
    result[seat].scores == walks.map(scores => scores[seat])
      and result[seat].total == walks.sum(scores => scores[seat])
      and result[seat].wins == walks.count(scores => scores.all(other => other <= scores[seat]))
  }

  // A place is one more than the number of players who are ahead.
  claim every one in result {
    one.place
      == 1 + result.count(
        other => other.total > one.total or (other.total == one.total and other.wins > one.wins)
      )
  }

  // Nobody wins a match in which someone else has a higher total, however many walks they won.
  claim every one in result {
    if one.place == 1 {
      every other in result { other.total <= one.total }
    }
  }

  ranks = List.filled_by(
    seats,
    seat => (
      walks.sum(scores => scores[seat]),
      walks.count(scores => scoring.place(scores[seat], scores) == 1),
    ),
  )

  List.filled_by(seats, seat => Tally {
    scores: walks.map(scores => scores[seat]),
    total: ranks[seat].0,
    wins: ranks[seat].1,
    place: 1 + ranks.count(other => other > ranks[seat]),
  })
}
