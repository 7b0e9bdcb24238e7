// Taking a turn.
import calls
import server/backend { User }
import ../share/braid { Crossing, Gap, Way }
import ./access
import ./state { State }
import ./walk { Walk }

// `seen` is how many crossings the player had on their screen.
export mutation cross(user: User, edit db: State, id: Text, seen: Int, gap: Gap, way: Way) {
  check_is_at(access.walk(db, user, id), seen)
  var walk = access.walk_on_own_turn(db, user, id)
  walk.cross(Crossing { gap, way })
  db.walks.put(id, walk)
}

// A call that arrives a round late would otherwise cross two dogs that its player never chose.
fn check_is_at(walk: Walk, seen: Int) {
  walk.check_is_walking()
  if walk.crossings.size != seen {
    fail calls.invalid("The dogs have moved since you looked. Have another look at the braid.")
  }
}
