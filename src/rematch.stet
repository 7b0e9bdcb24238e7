// "Walk again". The first player to ask hosts a rematch, and the others join it if they like. The
// page calls that their "next walk".
import calls
import server/backend { After, Tx, User }
import ./access
import ./bots { is_bot }
import ./codes
import ./lobby
import ./state { State }
import ./walk { Walk }
import ./walk_limits

// Returns the id of the rematch, which the user is then on.
export mutation walk_again(_user: User, id: Text) -> After<Rematch, Text> {
  After(Rematch { id, code: codes.draw() })
}

pub data Rematch { id: Text, code: Text }

pub Rematch is backend.Change {
  fn save(self, user: User, edit db: State, edit tx: Tx) -> Text {
    // Someone who is on a rematch already is taken to one of those, and no walk changes.
    spec may_ask = old db.walks.get(@id) is some(was)
      and was.players.has(user.id)
      and was.crossings.size == 18
      and (was.number == was.length or was.sequel == :called_off)
    claim if succeeds { may_ask }
    claim if may_ask and any id: Text { is_rematch_of(old db, id, @id, user.id) } {
      succeeds
        and is_rematch_of(db, result, @id, user.id)
        and every id: Text { db.walks.get(id) == old db.walks.get(id) }
    }

    // A walk that it starts is such a walk, the next time that they ask. Nobody has been removed
    // from it.
    claim if succeeds and not old db.walks.has(result) {
      is_rematch_of(db, result, @id, user.id) and db.walks.get(result)?.removed?.size == 0
    }

    // It starts no walk while there's one that they could join.
    claim if succeeds and any id: Text { is_open_to(old db, id, @id, user.id) } {
      every id: Text { db.walks.has(id) == old db.walks.has(id) }
    }

    // It never puts them back in a walk that they were removed from.
    claim every id: Text {
      if succeeds and old db.walks.get(id) is some(was) and was.removed?.has(user.id) == true {
        db.walks.get(id) == was
      }
    }

    finished = access.walk(db, user, @id)
    if finished.stage() != :finished { fail calls.invalid("Finish this walk first.") }
    if not finished.is_the_end() {
      fail calls.invalid("You can only walk again once the match is over, from its last walk.")
    }

    if access.rematch(db, user, @id, finished) is some(started) {
      return lobby.join(user, edit db, started.code)
    }

    walk_limits.check_may_host(db, user, tx.now)
    rematch_id = tx.new_id()
    db.walks.insert(rematch_id, Walk {
      title: finished.title,
      pace: finished.pace,
      length: finished.length,
      host_id: user.id,
      code: @code,
      players: [user.id] + finished.players.filter(player => is_bot(player)),
      moved_at: tx.now,
      rematch_of: @id,
      removed: some([]),
    })

    rematch_id
  }
}

// Whether the walk `id` is a rematch of the walk `finished_id`, and has that player on it. Of a
// match's walks, only the latest counts.
spec fn is_rematch_of(db: State, id: Text, finished_id: Text, player: Text) -> Bool {
  db.walks.get(id) is some(rematch)
    and rematch.rematch_of == finished_id
    and rematch.players.has(player)
    and rematch.next_id() is none
}

// Whether the walk `id` is a rematch of the walk `finished_id`, is undealt, has room, and is known
// not to have had that player removed from it.
spec fn is_open_to(db: State, id: Text, finished_id: Text, player: Text) -> Bool {
  db.walks.get(id) is some(rematch)
    and rematch.rematch_of == finished_id
    and not rematch.is_dealt
    and rematch.players.size < 6
    and rematch.removed is some(removed)
    and not removed.has(player)
}
