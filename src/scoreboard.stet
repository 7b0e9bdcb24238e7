// How a match stands. This is worked out from its walks each time, and no total is saved.
import server/backend { User }
import ../share/braid { Braid, crossings_in_a_walk }
import ../share/totals { Tally }
import ./access
import ./state { State }
import ./walk { Walk }

pub type Progress = under_way | played_out | called_off

// `walk_ids` has the dealt walks, in order. `tallies` goes by the seats of the walk that's shown.
pub data Scoreboard { walk_ids: List<Text>, tallies: List<Tally>, progress: Progress }

// Returns none for a single walk, and before the deal.
pub fn of_match(db: State, user: User, id: Text, walk: Walk) -> Scoreboard? {
  claim (result is none) == (walk.length == 1 or not walk.is_dealt)

  // Each player's total is the sum of their own scores in the finished walks.
  claim if result is some(board) { adds_up(db, walk, board) }

  if walk.length == 1 or not walk.is_dealt { return none }
  scores = scores_so_far(db, user, walk)
  prove every seat in 0..walk.players.size {
    scores.map(by_seat => by_seat[seat]) == finished_walks(db, walk)
      .map(((one_id, one)) => score_in(db, one_id, one, walk.players[seat]))
  }

  Scoreboard {
    walk_ids: db.walks_of_match(walk).map(((one_id, _)) => one_id),
    tallies: totals.tallies(walk.players.size, scores),
    progress: progress(db.latest_of(id, walk).1),
  }
}

// The scores in each finished walk of that match, by the seats of `walk`.
pub fn scores_so_far(db: State, user: User, walk: Walk) -> List<List<Int>> {
  spec finished = finished_walks(db, walk)
  claim result.size == finished.size and every i in 0..finished.size {
    result[i] == walk.players.map(player => score_in(db, finished[i].0, finished[i].1, player))
  }

  db.walks_of_match(walk)
    .filter(((_, one)) => one.crossings.size == crossings_in_a_walk)
    .map(((id, one)) => scores_in(db, user, id, one, walk.players))
}

pub spec fn finished_walks(db: State, walk: Walk) -> [(Text, Walk)] {
  db.walks_of_match(walk).filter(((_, one)) => one.crossings.size == 18)
}

pub spec fn adds_up(db: State, walk: Walk, board: Scoreboard) -> Bool {
  board.tallies.size == walk.players.size and every seat in 0..walk.players.size {
    board.tallies[seat].total
      == finished_walks(db, walk).sum(((id, one)) => score_in(db, id, one, walk.players[seat]))
  }
}

// What that player scored in the walk `id`, with the pairs that are saved for them there.
pub spec fn score_in(db: State, id: Text, walk: Walk, player: Text) -> Int {
  access.hand(db, player, id, player)?.score(Braid.after(walk.crossings)) else 0
}

fn scores_in(db: State, user: User, id: Text, walk: Walk, players: [Text]) -> List<Int> {
  claim result == players.map(player => score_in(db, id, walk, player))

  braid = Braid.after(walk.crossings)
  players.map(player => {
    hand = access.hand(db, user.id, id, player) else panic("a finished walk shows every hand")
    hand.score(braid)
  })
}

fn progress(latest: Walk) -> Progress {
  if latest.sequel == :called_off { return :called_off }
  if latest.is_open() { :under_way } else { :played_out }
}
