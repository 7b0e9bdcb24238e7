// What each player is after, and how well they've done.
import json { Json }
import ./braid { Braid }
import ./dogs { Pair }

// A player's two secret pairs.
pub data Hand { entwine: Pair, apart: Pair } where entwine != apart

pub Hand is Json

pub fn Hand.overlaps(self, other: Hand) -> Bool {
  claim result == any pair in [@entwine, @apart] { [other.entwine, other.apart].has(pair) }

  @entwine == other.entwine
    or @entwine == other.apart
    or @apart == other.entwine
    or @apart == other.apart
}

// How tangled a pair is, whichever way round.
pub fn twists(braid: Braid, pair: Pair) -> Int {
  claim result == max(braid.count(pair), -braid.count(pair))

  braid.count(pair).abs()
}

pub fn Hand.score(self, braid: Braid) -> Int {
  claim result == braid.count(@entwine).abs() - braid.count(@apart).abs()

  // Someone who has kept their second pair free never loses points.
  claim if braid.count(@apart) == 0 { result >= 0 }

  twists(braid, @entwine) - twists(braid, @apart)
}

// Players who tie share a place, so scores of 3, 3 and 1 come first, first and third.
pub fn place(score: Int, all_scores: [Int]) -> Int {
  claim (result == 1) == every other in all_scores { other <= score }

  1 + all_scores.count(other => other > score)
}

pub data Standing { seat: Int, hand: Hand, score: Int, place: Int }

// Each seat's score and place, in the order of the seats.
pub fn standings(hands: [Hand], braid: Braid) -> List<Standing> {
  claim result.size == hands.size
  claim every seat in 0..hands.size { result[seat].score == hands[seat].score(braid) }

  // The results name each row's player by its seat, and show its hand as theirs.
  claim every seat in 0..hands.size {
    result[seat].seat == seat and result[seat].hand == hands[seat]
  }

  // A place is one more than the number of players who scored more.
  claim every one in result {
    one.place == 1 + result.count(other => other.score > one.score)
  }

  // Nobody is placed behind someone who didn't outscore them, or level with someone who did.
  claim every one in result {
    every other in result { (other.place < one.place) == (other.score > one.score) }
  }

  // The winners are just those whom nobody has outscored.
  claim every one in result {
    (one.place == 1) == every other in result { other.score <= one.score }
  }

  scores = hands.map(hand => hand.score(braid))
  List.filled_by(hands.size, seat => Standing {
    seat,
    hand: hands[seat],
    score: scores[seat],
    place: place(scores[seat], scores),
  })
}
