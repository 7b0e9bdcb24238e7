// Taking a turn.
import calls
import server/backend { Tx, User }
import ../share/braid { Braid, Crossing, Gap, Way }
import ./access
import ./bots
import ./state { State }

// `seen` is how many crossings the player had on their screen.
export mutation cross(
  user: User,
  edit db: State,
  edit tx: Tx,
  id: Text,
  seen: Int,
  gap: Gap,
  way: Way,
) {
  var walk = access.walk_on_own_turn(db, user, id, seen)
  walk.cross(Crossing { gap, way }, tx.now)
  db.walks.put(id, walk)
}

// The server runs this once a bot has had its time to think.
pub fn cross_for_bot(edit db: State, edit tx: Tx, id: Str) {
  var walk = db.walks.get(id) else panic("a walk that's due is there")
  bot = walk.next_bot() else panic("a walk is only due on a bot's turn")
  hand = access.hand(db, bot, id, bot) else panic("every player is dealt a hand")
  crossing = bots.choose(hand, Braid.after(walk.crossings), tx.now.ms())
  walk.cross(crossing, tx.now) catch _ { panic("a bot only chooses a crossing that's allowed") }
  db.walks.put(id, walk)
}
