import random
import server/scenarios { move_clock }
import ../share/braid { Crossing, sample_walk }
import ../share/dogs { Pair }
import ../share/scoring { Hand }
import ./account { joined }
import ./breaks { match_of }
import ./lobby { gathered, shown }
import ./main { play }
import ./rematch
import ./turns { Game, set_off }

with scenarios

fn distance(braid: Braid, pair: Pair) -> Int {
  ((braid.lineup.find(pair.first) else never) - (braid.lineup.find(pair.second) else never)).abs()
}

// Roughly how many crossings it would take to give each hand its score. It's 0 once they have them.
fn shortfall(braid: Braid, goals: [(Hand, Int)]) -> Int {
  goals.sum(((hand, score)) => {
    missing = score - hand.score(braid)
    pair = if missing > 0 { hand.entwine } else { hand.apart }
    if missing == 0 { 0 } else { missing.abs() + distance(braid, pair) - 1 }
  })
}

// Finds a whole walk that gives each hand its score, by keeping the likeliest few at each turn.
fn search(goals: [(Hand, Int)]) -> List<Crossing> {
  var rng = random.new(1), width = 4
  loop {
    var best: List<Braid> = [Braid()]
    for _ in 0..18 {
      var longer = List<(Int, Braid)>()
      for braid in best {
        for crossing in braid.allowed_crossings() {
          var next = copy braid
          next.cross(crossing)
          longer.push((10 * shortfall(next, goals) + rng.below(15), next))
        }
      }

      longer.sort_by(it => it.0)
      longer.truncate(width)
      best = longer.map(it => it.1)
    }

    found = best.first_where(braid => shortfall(braid, goals) == 0)
    if found is some(braid) { return braid.knots.map(knot => knot.crossing) }
    width *= 2
  }
}

// A whole walk in which Ann, Bo and so on get these scores, whatever they've been dealt.
fn crossings_for(game: Game, scores: [Int]) -> List<Crossing> {
  search(List.filled_by(scores.size, i => {
    seats = shown(game.player(game.names.sorted()[i]), game.id).seats
    (seats.first_where(seat => seat.is_mine)?.hand else never, scores[i])
  }))
}

// Plays a walk for each list of scores, and returns them all.
pub fn play_for(first: Game, walks: List<List<Int>>) -> List<Game> {
  var games = List<Game>()
  for scores in walks {
    game = if games.last() is some(last) { last.go_on() } else { first }
    game.make(crossings_for(game, scores))
    games.push(game)
  }

  games
}

// Each player's tally on that walk's screen, in the order of their names.
fn board(game: Game) -> List<Tally> {
  tallies = shown(game.players[0], game.id).scoreboard?.tallies else never
  game.names.sorted().map(name => tallies[game.names.find(name) else never])
}

fn progress_of(game: Game) -> Progress? { shown(game.players[0], game.id).scoreboard?.progress }

test "every walk of a match has the current totals, to which a walk in play adds nothing" {
  play(() => {
    first = match_of(3, ["ann", "bo", "cy"])
    expect board(first) == List.filled(3, Tally { scores: [], total: 0, wins: 0, place: 1 })
    second = play_for(first, [[5, 1, -1], [-2, 1, 0]])[1]
    third = second.go_on()
    for crossing in crossings_for(third, [1, 2, 2]) {
      expect board(third).map(tally => tally.total) == [3, 2, -1]
      expect progress_of(third) == :under_way
      third.make([crossing])
    }

    for game in [first, second, third] {
      expect board(game) == [
        Tally { scores: [5, -2, 1], total: 4, wins: 1, place: 2 },
        Tally { scores: [1, 1, 2], total: 4, wins: 2, place: 1 },
        Tally { scores: [-1, 0, 2], total: 1, wins: 1, place: 3 },
      ]
      expect progress_of(game) == :played_out
      expect shown(game.players[1], game.id).scoreboard?.walk_ids == [first.id, second.id, third.id]
    }
  })
}

test "a match that was called off keeps its finished walks' scores" {
  play(() => {
    first = play_for(match_of(3, ["ann", "bo"]), [[-1, 2]])[0]
    expect progress_of(first) == :under_way
    second = first.go_on()
    second.make(sample_walk()[..if second.names[0] == "bo" { 16 } else { 17 }])
    move_clock(48h)
    second.player("ann").send(Server.lobby.call_off(second.id))
    expect progress_of(first) == :called_off and board(first).map(it => it.total) == [-1, 2]
    expect shown(first.players[0], first.id).scoreboard?.walk_ids == [first.id]
  })
}

test "the same friends' rematch starts from zero, and leaves the last one's totals alone" {
  play(() => {
    last = play_for(match_of(2, ["ann", "bo"]), [[2, 0], [1, 0]])[1]
    ids = last.players.map(player => player.send(Server.rematch.walk_again(last.id)))
    rematch = play_for(turns.dealt(last.players, ids[0]), [[0, 1]])[0]
    expect board(last).map(it => it.total) == [3, 0]
      and board(rematch).map(it => it.total) == [0, 1]
  })
}

test "a single walk has no scoreboard, and nor has a lobby" {
  play(() => {
    expect progress_of(set_off(["ann", "bo"])) is none
    cy = joined("cy")
    expect shown(cy, gathered(cy, [], 2)).scoreboard is none
  })
}
