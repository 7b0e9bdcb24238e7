// Who may see and do what. Queries and mutations get their rows from these functions, and don't
// test the user themselves.
import calls
import server/backend { User }
import ./codes
import ./state { State }
import ./walk { Walk }

// The user's walks that haven't ended, newest first, each with its id.
pub fn open_walks(db: State, user: User) -> List<(Text, Walk)> {
  db.walks.all_with_key(it => it.player, user.id).reversed().to_list()
}

// To anyone but its players, a walk doesn't exist.
pub fn walk(db: State, user: User, id: Text) -> Walk {
  claim succeeds == (db.walks.get(id) is some(saved) and saved.players.has(user.id))

  if db.walks.get(id) is some(found) and found.players.has(user.id) { return found }
  fail calls.not_found("That walk was called off, or you aren't on it.")
}

pub fn hosted_walk(db: State, user: User, id: Text) -> Walk {
  claim if succeeds { result.host_id == user.id }

  found = walk(db, user, id)
  if found.host_id != user.id { fail calls.forbidden("Only the host can do that.") }
  found
}

// The walk that a code leads to, with its id.
pub fn invited_walk(db: State, code: Str) -> (Text, Walk) {
  db.walks.find(it => it.code, codes.key(code)) else fail calls.not_found(
    "No walk has that code. Check it with the host, who may have a new one."
  )
}
