// Adding up a match.
import ./scoring

// How one player stands. `scores` has one for each finished walk.
pub data Tally { scores: List<Int>, total: Int, wins: Int, place: Int }

// Each of `walks` has the scores of a finished walk, by seat. So does the result.
pub fn tallies(seats: Size, walks: [List<Int>]) -> List<Tally> {
  claim result.size == seats
  claim every seat in 0..seats {
    result[seat].scores == walks.map(scores => scores[seat])
      and result[seat].total == walks.sum(scores => scores[seat])
      and result[seat].wins == walks.count(scores => scores.all(other => other <= scores[seat]))
  }

  // A place is one more than the number of players who are ahead.
  claim every one in result {
    one.place
      == 1 + result.count(
        other => other.total > one.total or (other.total == one.total and other.wins > one.wins)
      )
  }

  // Nobody wins a match in which someone else has a higher total, however many walks they won.
  claim every one in result {
    if one.place == 1 {
      every other in result { other.total <= one.total }
    }
  }

  ranks = List.filled_by(
    seats,
    seat => (
      walks.sum(scores => scores[seat]),
      walks.count(scores => scoring.place(scores[seat], scores) == 1),
    ),
  )

  List.filled_by(seats, seat => Tally {
    scores: walks.map(scores => scores[seat]),
    total: ranks[seat].0,
    wins: ranks[seat].1,
    place: 1 + ranks.count(other => other > ranks[seat]),
  })
}

// Where a player would stand, with what they'd score in the walk in play.
pub data Outlook { total: Int, place: Int, is_shared: Bool }

// The others' scores in that walk are secret, and so is who would win it. So the place goes by the
// others' totals, and everyone's walks won, as `board` has them.
pub fn outlook(board: [Tally], seat: Size, score: Int) -> Outlook {
  require seat < board.size
  claim result.total == board[seat].total + score

  // The place follows the scoreboard's rules, and a player's own row is never their rival.
  spec wins = board[seat].wins
  spec rivals = board[..seat] + board[seat + 1..]
  claim result.place
    == 1
      + rivals.count(it => it.total > result.total or (it.total == result.total and it.wins > wins))
  claim result.is_shared == any it in rivals { it.total == result.total and it.wins == wins }

  // Nobody is told that they lead when another's total is higher, or trail when none is as high.
  claim every other in 0..board.size {
    if other != seat and board[other].total > result.total { result.place > 1 }
  }

  claim if every other in 0..board.size { other == seat or board[other].total < result.total } {
    result.place == 1 and not result.is_shared
  }

  rank = (board[seat].total + score, board[seat].wins)
  others = (board[..seat] + board[seat + 1..]).map(other => (other.total, other.wins))
  Outlook {
    total: rank.0,
    place: 1 + others.count(other => other > rank),
    is_shared: others.has(rank),
  }
}

// With a score of 0, as at the deal, a player is told just what the scoreboard says.
pub proof fn outlook_starts_from_the_scoreboard(seats: Size, walks: [List<Int>], seat: Size) {
  require seat < seats
  claim if tallies(seats, walks) returns board and outlook(board, seat, 0) returns told {
    told.total == board[seat].total and told.place == board[seat].place
  }
}
