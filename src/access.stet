// Who may see and do what. Queries and mutations get their rows from these functions, and don't
// test the user themselves.
import calls
import server/backend { User }
import server/private_rows
import ../share/scoring { Hand }
import ../share/setup { past_walks_listed }
import ./codes
import ./older_rematches
import ./state { State }
import ./walk { Walk }

// The user's walks that haven't ended or are in a break, newest first, each with its id.
pub fn open_walks(db: State, user: User) -> List<(Text, Walk)> {
  claim every id: Text, found: Walk {
    result.has((id, found))
      == (db.walks.get(id) == found and found.players.has(user.id) and found.is_open())
  }

  db.walks.all_with_key(it => it.open, user.id).reversed().to_list()
}

// The same for those that ended most recently.
pub fn finished_walks(db: State, user: User) -> List<(Text, Walk)> {
  db.walks.all_by(it => it.finished).under(user.id).reversed().limit(past_walks_listed).to_list()
}

// To anyone but its players, a walk doesn't exist.
pub fn walk(db: State, user: User, id: Text) -> Walk {
  claim succeeds == (db.walks.get(id) is some(saved) and saved.players.has(user.id))

  if db.walks.get(id) is some(found) and found.players.has(user.id) { return found }
  fail calls.not_found("That walk was called off, or you aren't on it.")
}

pub fn hosted_walk(db: State, user: User, id: Text) -> Walk {
  claim if succeeds { result.host_id == user.id }

  found = walk(db, user, id)
  if found.host_id != user.id { fail calls.forbidden("Only the host can do that.") }
  found
}

// Calling off applies to a whole match, so this returns its latest walk, with its id.
pub fn walk_to_call_off(db: State, user: User, id: Text, now: Moment) -> (Text, Walk) {
  (latest_id, _) = db.latest_of(id, walk(db, user, id))
  found = hosted_walk(db, user, latest_id)
  if not found.is_open() {
    fail calls.invalid("This walk is over, so its result stands.")
  }

  if not may_call_off(user, found, now) {
    what = if found.length == 1 { "walk" } else { "match" }
    fail calls.forbidden(
      "You can only call a {what} off before its first crossing, if you're the only person on it, or once another person's time has been up for 24 hours."
    )
  }

  (latest_id, found)
}

pub fn may_call_off(user: User, found: Walk, now: Moment) -> Bool {
  found.host_id == user.id and found.players.has(user.id) and found.can_be_called_off(now)
}

// `seen` is how many crossings the user had on their screen.
pub fn walk_on_own_turn(db: State, user: User, id: Text, seen: Int) -> Walk {
  found = walk(db, user, id)
  found.check_is_at(seen)
  if found.next_player() != user.id { fail calls.forbidden("It isn't your turn.") }
  found
}

// A walk on which the user may call a squirrel.
pub fn overdue_walk(db: State, user: User, id: Text, seen: Int, now: Moment) -> Walk {
  found = walk(db, user, id)
  found.check_is_at(seen)
  if found.next_player() == user.id {
    fail calls.invalid("It's your own turn, so choose a crossing.")
  }

  if now < found.due_at() { fail calls.forbidden("Their time isn't up yet.") }
  found
}

// The walk whose break a press was meant for, or none if its match has gone on since.
pub fn walk_in_break(db: State, user: User, id: Text) -> Walk? {
  found = walk(db, user, id)
  if found.is_in_break() { return found }
  if found.stage() != :finished { fail calls.invalid("Finish this walk first.") }
  if not db.latest_of(id, found).1.is_open() {
    fail calls.invalid("There are no more walks to deal.")
  }

  none
}

// The same for "Deal now".
pub fn walk_in_overdue_break(db: State, user: User, id: Text, now: Moment) -> Walk? {
  found = try walk_in_break(db, user, id)
  if now < found.due_at() { fail calls.forbidden("The break's time isn't up yet.") }
  found
}

// The walk that a code leads to, with its id. After the deal, a code only works for the players.
pub fn invited_walk(db: State, user: User, code: Str) -> (Text, Walk) {
  claim if succeeds {
    db.walks.get(result.0) == result.1
      and codes.key(result.1.code) == codes.key(code)
      and (not result.1.is_dealt or result.1.players.has(user.id))
  }

  (id, found) = db.walks.find(it => it.code, codes.key(code))
    else fail calls.not_found("No walk has that code. Ask the host for the latest one.")
  if not found.players.has(user.id) { found.check_is_gathering() }
  (id, found)
}

// Where "Walk again" takes the user from the walk `finished`, whose id is `id`. That's a rematch
// that they're on, or else the earliest that they could join.
pub fn rematch(db: State, user: User, id: Text, finished: Walk) -> Walk? {
  // Someone who was removed from it can't come straight back this way.
  claim if result is some(found) and older_rematches.removed_from(found, finished).has(user.id) {
    found.players.has(user.id)
  }

  // These are in the order of their ids, which is the order that they were started in.
  rematches = db.walks.all_with_key(it => it.rematch_of, id).values()
  if rematches.first_where(it => it.players.has(user.id)) is some(own) { return own }
  if older_rematches.offered_to(db, finished, user.id) is some(older) { return older }
  rematches.first_where(it => it.welcomes(user.id))
}

// Returns `player`'s pairs, if the viewer may see them. Nothing else can look inside a saved hand.
pub fn hand(db: State, viewer_id: Text, id: Text, player: Text) -> Hand? {
  claim if result is not none {
    viewer_id == player
      or (db.walks.get(id) is some(saved)
        and saved.crossings.size == 18
        and saved.players.has(viewer_id))
  }

  found = try db.walks.get(id)
  is_revealed = found.stage() == :finished and found.players.has(viewer_id)
  if viewer_id != player and not is_revealed { return none }
  stored = try db.hands.get((id, player))
  copy try stored.read(private_rows.read_as(player))
}
