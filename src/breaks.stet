// The break between two walks of a match, which ends when the next is dealt. Each press names the
// walk that its break follows, so that a late one can't count for the next break.
import server/backend { After, Tx, User }
import ../share/scoring { Hand }
import ../share/setup { max_players }
import ./access
import ./bots { is_bot }
import ./dealing { are_from_one_deck, deals_from_one_deck }
import ./state { State }
import ./walk { Walk }

export mutation ready(_user: User, id: Text) -> After<Ready, ()> {
  After(Ready { id, hands: dealing.draw_hands() })
}

// The hands are only used if this is the last person's press.
pub type Ready { pub readonly id: Text, hands: List<Hand> }
  claim @hands.size == max_players and are_from_one_deck(@hands)

pub Ready is backend.Change {
  fn save(self, user: User, edit db: State, edit tx: Tx) {
    // In a break, a player's press is always taken, and the last person's deals the next walk.
    claim if old db.walks.get(@id) is some(was) and was.is_in_break() and was.players.has(user.id) {
      is_last = every player in was.players {
        player == user.id or is_bot(player) or was.ready.has(player)
      }

      succeeds
        and db.walks.get(@id) is some(saved)
        and saved.ready.has(user.id)
        and (saved.next_id() is not none) == (is_last and not was.ready.has(user.id))
    }

    // A press that's repeated, or isn't for the present break, changes nothing.
    claim if old db.walks.get(@id) is some(was)
        and (was.ready.has(user.id) or not was.is_in_break()) {
      identical(db, old db)
    }

    claim if succeeds { deals_from_one_deck(old db, db) }

    var walk = access.walk_in_break(db, user, @id) else return
    if walk.ready.has(user.id) { return }
    walk.ready = walk.ready + [user.id]
    if walk.players.any(player => walk.awaits(player)) {
      db.walks.put(@id, walk)
    } else {
      deal_next(edit db, edit tx, @id, walk, @hands)
    }
  }
}

export mutation deal_now(_user: User, id: Text) -> After<DealNow, ()> {
  After(DealNow { id, hands: dealing.draw_hands() })
}

pub type DealNow { pub readonly id: Text, hands: List<Hand> }
  claim @hands.size == max_players and are_from_one_deck(@hands)

pub DealNow is backend.Change {
  fn save(self, user: User, edit db: State, edit tx: Tx) {
    // In a break, a player's press deals the next walk just when a turn's time has gone by.
    claim if old db.walks.get(@id) is some(was) and was.is_in_break() and was.players.has(user.id) {
      succeeds == (old tx.now >= was.moved_at + was.pace.turn_time)
        and succeeds == (db.walks.get(@id)?.next_id() is not none)
    }

    claim if old db.walks.get(@id)?.is_in_break() != true { identical(db, old db) }
    claim if succeeds { deals_from_one_deck(old db, db) }

    walk = access.walk_in_overdue_break(db, user, @id, tx.now) else return
    deal_next(edit db, edit tx, @id, walk, @hands)
  }
}

// The new walk takes the place of `last` among its players' unfinished ones, so no limit applies.
fn deal_next(edit db: State, edit tx: Tx, last_id: Text, last: Walk, hands: [Hand]) {
  proved require hands.size == max_players and are_from_one_deck(hands)

  id = tx.new_id()
  db.walks.put(last_id, Walk { ..last, sequel: :dealt(id) })
  next = Walk {
    title: last.title,
    pace: last.pace,
    host_id: last.host_id,
    code: last.code,
    players: last.players[1..] + last.players[..1],
    is_dealt: true,
    moved_at: tx.now,
    rematch_of: last.rematch_of,
    length: last.length,
    number: last.number + 1,
    previous: last_id,
  }

  db.walks.insert(id, next)
  dealing.hand_out(edit db, id, next.players, hands)
}
