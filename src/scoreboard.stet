// How a match stands. This is worked out from its walks each time, and no total is saved.
import server/backend { User }
import ../share/braid { Braid }
import ../share/totals { Tally }
import ./access
import ./state { State }
import ./walk { Walk }

pub type Progress = under_way | played_out | called_off

// `walk_ids` has the dealt walks, in order. `tallies` goes by the seats of the walk that's shown.
pub data Scoreboard { walk_ids: List<Text>, tallies: List<Tally>, progress: Progress }

// Returns none for a single walk, and before the deal.
pub fn of_match(db: State, user: User, id: Text, walk: Walk) -> Scoreboard? {
  if walk.length == 1 or not walk.is_dealt { return none }
  walks = db.walks_of_match(walk)
  finished = walks.filter(((_, one)) => one.stage() == :finished)
  scores = finished.map(((one_id, one)) => scores_in(db, user, one_id, one, walk.players))
  Scoreboard {
    walk_ids: walks.map(((one_id, _)) => one_id),
    tallies: totals.tallies(walk.players.size, scores),
    progress: progress(db.latest_of(id, walk).1),
  }
}

fn scores_in(db: State, user: User, id: Text, walk: Walk, players: [Text]) -> List<Int> {
  braid = Braid.after(walk.crossings)
  players.map(player => {
    hand = access.hand(db, user.id, id, player) else panic("a finished walk shows every hand")
    hand.score(braid)
  })
}

fn progress(latest: Walk) -> Progress {
  if latest.sequel == :called_off { return :called_off }
  if latest.is_open() { :under_way } else { :played_out }
}
