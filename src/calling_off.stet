// Calling off a walk or a match, in its lobby, in play or in a break. Finished walks stay.
import server/backend { Tx, User }
import ./access
import ./state { State }
import ./walk { Walk }

pub fn call_off(user: User, edit db: State, edit tx: Tx, id: Text) {
  claim succeeds
    == (old db.walks.get(id) is some(was)
      and was.players.has(user.id)
      and (old db).latest_of(id, was).1.allows_calling_off(user.id, old tx.now))

  (latest_id, latest) = access.walk_to_call_off(db, user, id, tx.now)
  if latest.is_in_break() {
    db.walks.put(latest_id, Walk { ..latest, sequel: :called_off })
    return
  }

  db.walks.remove(latest_id)
  if latest.previous is some(last_id) {
    last = db.walks.get(last_id) else panic("a finished walk stays")
    if last.next_id() != latest_id or not last.players.has(user.id) {
      panic("a match's walks lead to each other, and have the same players")
    }

    db.walks.put(last_id, Walk { ..last, sequel: :called_off })
  }

  for player in latest.players { db.hands.remove((latest_id, player)) }
}
