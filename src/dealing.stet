// Dealing the secret pairs, which sets a walk off.
import calls { Seen }
import server/backend { After, Tx, User }
import server/private_rows { Private }
import ../share/dogs
import ../share/scoring { Hand }
import ../share/setup { max_players, min_players }
import ./access
import ./state { State }
import ./walk { Players }

// Each number of players divides this, so each player is as likely to go first.
const cuts = 60

// `players` is who the host saw in the lobby, since nobody can be added or removed afterward.
export mutation deal(_user: User, id: Text, players: Seen<List<Text>>) -> After<Deal, ()> {
  After(Deal { id, players, hands: draw_hands(), cut: Random.below(cuts) })
}

// Draws enough hands for a full walk from one deck, so no pair is dealt twice.
pub fn draw_hands() -> List<Hand> {
  claim result.size == max_players and are_from_one_deck(result)

  var deck = dogs.all_pairs(), hands = List<Hand>()
  for _ in 0..max_players {
    invariant are_from_one_deck(hands)
    invariant every i in 0..deck.size {
      every j in 0..i { deck[i] != deck[j] }
    }

    invariant every hand in hands { not deck.has(hand.entwine) and not deck.has(hand.apart) }

    entwine = deck.swap_remove(Random.below(deck.size))
    apart = deck.swap_remove(Random.below(deck.size))
    hands.push(Hand { entwine, apart })
  }

  hands
}

pub spec fn are_from_one_deck(hands: [Hand]) -> Bool {
  every i in 0..hands.size {
    every j in 0..i { not hands[i].overlaps(hands[j]) }
  }
}

// The proof of `State.invariants` needs this of each hand that's saved, so `hand_out` claims it,
// and so does each `save` that calls that.
pub spec fn deals_from_one_deck(before: State, after: State) -> Bool {
  every key: (Text, Text) {
    identical(after.hands.row(key), before.hands.row(key)) or after.shares_no_pair(key.0, key.1)
  }
}

// Every deal ends here, once its walk has been saved. `players` are that walk's, in any order.
pub fn hand_out(edit db: State, id: Text, players: Players, hands: [Hand]) {
  proved require hands.size == max_players and are_from_one_deck(hands)
  proved require db.walks.get(id) is some(walk)
    and every player in walk.players { players.has(player) }
  claim deals_from_one_deck(old db, db)
  claim every i in 0..players.size { db.holds(id, players[i], hands[i]) }
  claim every key: (Text, Text) {
    if key.0 == id and players.has(key.1) {
      (old db).hands.row(key) is none and db.hands.row(key)?.owner == key.1
    } else {
      identical(db.hands.row(key), (old db).hands.row(key))
    }
  }

  for seat, player in players {
    invariant every i in 0..seat { db.holds(id, players[i], hands[i]) }
    invariant every key: (Text, Text) {
      identical(db.hands.row(key), (old db).hands.row(key)) or (key.0 == id and players.has(key.1))
    }

    db.hands.insert((id, player), Private(player, hands[seat]))
  }

  prove every i in 0..players.size { access.hand(db, players[i], id, players[i]) == hands[i] }
  prove every i in 0..players.size { db.shares_no_pair(id, players[i]) }
}

// The hands are drawn before the transaction, and the prover only knows what this type says of
// them. So Ready and DealNow repeat this claim.
pub type Deal { id: Text, players: Seen<List<Text>>, hands: List<Hand>, cut: Size }
  claim @hands.size == max_players and are_from_one_deck(@hands)

pub spec fn Deal.differs_only_in_hands(self, other: Deal) -> Bool {
  // A new field won't compile until it's listed here.
  Deal { id, players, cut, hands: _ } = self
  id == other.id and identical(players, other.players) and cut == other.cut
}

pub Deal is backend.Change {
  fn save(self, user: User, edit db: State, edit tx: Tx) {
    // Turns go in the order that people joined, starting from whoever was drawn.
    claim if succeeds and old db.walks.get(@id) is some(was) {
      db.walks.get(@id) is some(saved)
        and saved.players.size == was.players.size
        and every seat in 0..was.players.size {
          saved.players[seat] == was.players[(@cut % was.players.size + seat) % was.players.size]
        }
    }

    claim if succeeds { deals_from_one_deck(old db, db) }

    var walk = access.hosted_walk(db, user, @id)
    walk.check_is_gathering()
    @players.check_unchanged(
      walk.players,
      message: "Someone has just joined or left. Check who's here, and deal again.",
    )
    if walk.players.size < min_players { fail calls.invalid("A walk needs at least two players.") }

    arrivals = copy walk.players
    first = @cut % arrivals.size
    walk.players = arrivals[first..] + arrivals[..first]
    walk.is_dealt = true
    walk.moved_at = tx.now
    db.walks.put(@id, walk)
    hand_out(edit db, @id, arrivals, @hands)
  }
}
