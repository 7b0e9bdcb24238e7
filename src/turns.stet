// Taking a turn.
import calls
import server/backend { Tx, User }
import ../share/braid { Braid, Crossing, Gap, Way, may_follow }
import ../share/scoring { Hand }
import ./access
import ./bots
import ./state { State }

// `seen` is how many crossings the player had on their screen.
export mutation cross(
  user: User,
  edit db: State,
  edit tx: Tx,
  id: Text,
  seen: Int,
  gap: Gap,
  way: Way,
) {
  // The player whose turn it is can make any allowed crossing on the braid that they saw.
  claim succeeds
    == (old db.walks.get(id) is some(was)
      and was.is_turn_of(user.id)
      and was.crossings.size == seen
      and may_follow(was.crossings, Crossing { gap, way }))

  // The exception is the store's own test of its keys, which a proof can't see past.
  claim never panics except [store.panic_key_has_wrong_type]

  // What's saved is the crossing that they chose.
  claim if succeeds and old db.walks.get(id) is some(was) {
    db.walks.get(id) is some(saved) and saved.crossings == was.crossings + [Crossing { gap, way }]
  }

  var walk = access.walk_on_own_turn(db, user, id, seen)
  walk.cross(Crossing { gap, way }, tx.now)
  db.walks.put(id, walk)
}

// The server runs this once a bot has had its time to think.
pub fn cross_for_bot(edit db: State, edit tx: Tx, id: Str) {
  // It plays for the pairs that it was dealt.
  claim if old db.walks.get(id) is some(was) and was.next_player() is some(player) {
    every own: Hand {
      if (old db).holds(id, player, own) {
        db.walks.get(id)?.crossings.last()
          == bots.choose(own, Braid.after(was.crossings), tx.now.ms())
      }
    }
  }

  var walk = db.walks.get(id) else panic("a walk that's due is there")
  bot = walk.next_bot() else panic("a walk is only due on a bot's turn")
  hand = access.hand(db, bot, id, bot) else panic("every player is dealt a hand")
  crossing = bots.choose(hand, Braid.after(walk.crossings), tx.now.ms())
  walk.cross(crossing, tx.now) catch _ { panic("a bot only chooses a crossing that's allowed") }
  db.walks.put(id, walk)
}
