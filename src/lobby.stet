// Gathering the players for a walk.
import calls
import server/backend { After, Tx, User }
import ../share/naming
import ../share/setup { Length, Pace, Title, max_players }
import ./access
import ./bots { Bot }
import ./calling_off
import ./codes
import ./names
import ./older_rematches
import ./state { State }
import ./walk { Walk }
import ./walk_limits

const no_room = "This walk is full."

// Returns the new walk's id. A transaction can't draw random numbers, so the code is drawn first.
export mutation start(
  _user: User,
  title: Title,
  pace: Pace = :brisk,
  length: Length = 1,
) -> After<Start, Text> {
  After(Start { title, pace, length, code: codes.draw() })
}

pub data Start { title: Title, pace: Pace, length: Length, code: Text }

pub Start is backend.Change {
  fn save(self, user: User, edit db: State, edit tx: Tx) -> Text {
    walk_limits.check_may_host(db, user, tx.now)
    id = tx.new_id()
    db.walks.insert(id, Walk {
      title: @title,
      pace: @pace,
      length: @length,
      host_id: user.id,
      code: @code,
      players: [user.id],
      moved_at: tx.now,
    })

    id
  }
}

// `walk_id` is only given to someone who has joined already.
pub data Invitation {
  title: Text,
  pace: Pace,
  length: Length,
  host: Text,
  names: List<Text>,
  walk_id: Text?,
}

export query invitation(user: User, db: State, code: Text) -> Invitation {
  claim if succeeds { naming.are_distinct(result.names) }

  (id, walk) = access.invited_walk(db, user, code)
  Invitation {
    title: walk.title,
    pace: walk.pace,
    length: walk.length,
    host: names.of_player(db, walk, walk.host_id),
    names: names.of_players(db, walk),
    walk_id: if walk.players.has(user.id) { id } else { none },
  }
}

// Returns the walk's id. Joining twice does no harm.
export mutation join(user: User, edit db: State, code: Text) -> Text {
  (id, walk) = access.invited_walk(db, user, code)
  if not walk.players.has(user.id) { walk_limits.check_may_join(db, user) }
  db.walks.put(id, with_player(walk, user.id))
  id
}

export mutation add_bot(user: User, edit db: State, id: Text) {
  walk = access.hosted_walk(db, user, id)
  bot = Bot.all.first_where(it => not walk.players.has(it.name)) else fail calls.invalid(no_room)
  db.walks.put(id, with_player(walk, bot.name))
}

export mutation leave(user: User, edit db: State, id: Text) {
  db.walks.put(id, without_player(access.walk(db, user, id), user.id))
}

// Removing a person gives the walk a new code, or else they could come straight back.
export mutation remove(_user: User, id: Text, player: Text) -> After<Removal, ()> {
  After(Removal { id, player, new_code: codes.draw() })
}

pub data Removal { id: Text, player: Text, new_code: Text }

pub Removal is backend.Change {
  fn save(self, user: User, edit db: State, edit tx: Tx) {
    var walk = access.hosted_walk(db, user, @id)
    if not walk.players.has(@player) { return }
    if bots.is_bot(@player) {
      db.walks.put(@id, without_player(walk, @player))
      return
    }

    old_code = replace(edit walk.code, @new_code)
    if edit walk.removed is some(removed) and not removed.has(@player) { removed.push(@player) }
    db.walks.put(@id, without_player(walk, @player))
    older_rematches.note_removal(edit db, user, walk, @player, old_code)
  }
}

// An export's address has its file's name, and tabs that are open during a deploy go on calling
// this one. So it stays here, though a walk can also be called off after the deal.
export mutation call_off(user: User, edit db: State, edit tx: Tx, id: Text) {
  calling_off.call_off(user, edit db, edit tx, id)
}

fn with_player(walk: Walk, player: Text) -> Walk {
  if walk.players.has(player) { return walk }
  walk.check_is_gathering()
  if walk.players.size >= max_players { fail calls.invalid(no_room) }
  Walk { ..walk, players: walk.players + [player] }
}

fn without_player(walk: Walk, player: Text) -> Walk {
  claim if succeeds {
    every other: Text {
      result.players.has(other) == (walk.players.has(other) and other != player)
    }
  }

  walk.check_is_gathering()
  if player == walk.host_id {
    fail calls.invalid("The host can't leave, but can call the walk off.")
  }

  seat = walk.players.find(player) else return walk
  var players: List<Text> = walk.players
  _ = players.remove(seat)
  Walk { ..walk, players }
}
