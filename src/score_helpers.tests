// What the scenes share, to know a walk's scores or to bring about the ones that they want.
import random
import ../share/braid { Braid, Crossing, sample_count }
import ../share/dogs { Pair }
import ../share/scoring { Hand }
import ./helpers { Game, shown }

pub fn with_minus(number: Int) -> Text {
  if number < 0 { "−{-number}" } else { "{number}" }
}

pub fn sample_twists(pair: Pair) -> Int { sample_count(pair.first, pair.second).abs() }

// Each seat's score after the sample walk, from the counts that were worked out on paper.
pub fn sample_scores(game: Game) -> List<Int> {
  hands = shown(game.players[0], game.id).seats.map(seat => seat.hand else never)
  hands.map(hand => sample_twists(hand.entwine) - sample_twists(hand.apart))
}

// Plays a walk for each list of scores, and returns them all.
pub fn play_for(first: Game, walks: List<List<Int>>) -> List<Game> {
  var games = List<Game>()
  for scores in walks {
    game = if games.last() is some(last) { last.go_on() } else { first }
    game.make(crossings_for(game, scores))
    games.push(game)
  }

  games
}

// A whole walk in which Ann, Bo and so on get these scores, whatever they've been dealt.
pub fn crossings_for(game: Game, scores: [Int]) -> List<Crossing> {
  search(List.filled_by(scores.size, i => {
    seats = shown(game.player(game.names.sorted()[i]), game.id).seats
    (seats.first_where(seat => seat.is_mine)?.hand else never, scores[i])
  }))
}

// Finds a whole walk that gives each hand its score, by keeping the likeliest few at each turn.
fn search(goals: [(Hand, Int)]) -> List<Crossing> {
  var rng = random.new(1), width = 4
  loop {
    var best: List<Braid> = [Braid()]
    for _ in 0..18 {
      var longer = List<(Int, Braid)>()
      for braid in best {
        for crossing in braid.allowed_crossings() {
          var next = copy braid
          next.cross(crossing)
          longer.push((10 * shortfall(next, goals) + rng.below(15), next))
        }
      }

      longer.sort_by(it => it.0)
      longer.truncate(width)
      best = longer.map(it => it.1)
    }

    found = best.first_where(braid => shortfall(braid, goals) == 0)
    if found is some(braid) { return braid.knots.map(knot => knot.crossing) }
    width *= 2
  }
}

// Roughly how many crossings it would take to give each hand its score. It's 0 once they have them.
fn shortfall(braid: Braid, goals: [(Hand, Int)]) -> Int {
  goals.sum(((hand, score)) => {
    missing = score - hand.score(braid)
    pair = if missing > 0 { hand.entwine } else { hand.apart }
    if missing == 0 { 0 } else { missing.abs() + distance(braid, pair) - 1 }
  })
}

fn distance(braid: Braid, pair: Pair) -> Int {
  ((braid.lineup.find(pair.first) else never) - (braid.lineup.find(pair.second) else never)).abs()
}
