// Dealing the secret pairs, which sets a walk off.
import calls { Seen }
import server/backend { After, Tx, User }
import server/private_rows { Private }
import ../share/dogs
import ../share/scoring { Hand }
import ../share/setup { max_players, min_players }
import ./access
import ./state { State }

// Each number of players divides this, so each player is as likely to go first.
const cuts = 60

// `players` is who the host saw in the lobby, since nobody can be added or removed afterward.
export mutation deal(_user: User, id: Text, players: Seen<List<Text>>) -> After<Deal, ()> {
  After(Deal { id, players, hands: draw_hands(), cut: Random.below(cuts) })
}

// Draws enough hands for a full walk from one deck, so no pair is dealt twice.
fn draw_hands() -> List<Hand> {
  var deck = dogs.all_pairs(), hands = List<Hand>()
  for _ in 0..max_players {
    entwine = deck.swap_remove(Random.below(deck.size))
    apart = deck.swap_remove(Random.below(deck.size))
    hands.push(Hand { entwine, apart })
  }

  hands
}

data Deal { id: Text, players: Seen<List<Text>>, hands: List<Hand>, cut: Size }

Deal is backend.Change {
  fn save(self, user: User, edit db: State, edit tx: Tx) {
    var walk = access.hosted_walk(db, user, @id)
    walk.check_is_gathering()
    @players.check_unchanged(
      walk.players,
      message: "Someone has just joined or left. Check who's here, and deal again.",
    )
    if walk.players.size < min_players { fail calls.invalid("A walk needs at least two players.") }

    for seat, player in walk.players {
      db.hands.insert((@id, player), Private(player, @hands[seat]))
    }

    first = @cut % walk.players.size
    walk.players = walk.players[first..] + walk.players[..first]
    walk.is_dealt = true
    walk.moved_at = tx.now
    db.walks.put(@id, walk)
  }
}
