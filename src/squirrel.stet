// Keeping a walk going when someone has wandered off. Once their time is up, another player calls
// "Squirrel!", and the dogs make a random crossing in place of theirs.
import server/backend { After, Tx, User }
import ../share/braid { Braid }
import ./access
import ./state { State }

// There are nine or ten crossings to pick from, and both divide this.
const picks = 90

// `seen` is how many crossings the caller had on their screen.
export mutation call(_user: User, id: Text, seen: Int) -> After<Squirrel, ()> {
  After(Squirrel { id, seen, pick: Random.below(picks) })
}

pub data Squirrel { id: Text, seen: Int, pick: Size }

pub Squirrel is backend.Change {
  fn save(self, user: User, edit db: State, edit tx: Tx) {
    // Any other player can move a stalled walk on, whichever crossing is drawn.
    claim succeeds
      == (old db.walks.get(@id) is some(was)
        and was.is_dealt
        and was.crossings.size == @seen
        and @seen < 18
        and was.players.has(user.id)
        and not was.is_turn_of(user.id)
        and old tx.now >= was.moved_at + was.pace.turn_time)
    claim never panics except [store.panic_key_has_wrong_type]

    var walk = access.overdue_walk(db, user, @id, @seen, tx.now)
    options = Braid.after(walk.crossings).allowed_crossings()
    walk.squirrel_turns.push(walk.crossings.size)
    walk.cross(options[@pick % options.size], tx.now)
    db.walks.put(@id, walk)
  }
}
