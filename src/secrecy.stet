// A proof that the secret pairs stay secret. Nothing calls it.
import server/backend { Now, User }
import server/private_rows { Private }
import ../share/scoring { Hand }
import ./state { State }
import ./walks { ShownWalk }

type Outcome<E> = shown(ShownWalk) | refused(E)

fn outcome<E>(ask: fn() -> ShownWalk fails E) -> Outcome<E> {
  :shown(ask() catch refusal { return :refused(refusal) })
}

// Until a walk ends, giving one of its players any other pairs makes no difference to what anyone
// else is shown of any walk, or to how they're refused.
pub fn hides_pairs(
  edit db: State,
  user: User,
  now: Now,
  asked_id: Text,
  id: Text,
  player: Text,
  other_hand: Hand,
) -> ProofOnly<Bool> fails nothing {
  claim result

  walk = db.walks.get(id) else return proof_only(true)
  if player == user.id or walk.crossings.size == 18 { return proof_only(true) }
  before = outcome(() => walks.show(user, db, now, asked_id))
  db.hands.put((id, player), Private(player, other_hand))
  after = outcome(() => walks.show(user, db, now, asked_id))
  proof_only(identical(before, after))
}
