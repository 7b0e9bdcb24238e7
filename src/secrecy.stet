// Proofs that the secret pairs stay secret. Nothing calls them. Each makes the same call in two
// worlds, which differ only in one hidden hand. Add any new query to its list here.
import server/backend { Now, User }
import server/private_rows { Private }
import ../share/scoring { Hand }
import ./account
import ./home { OpenWalk, PastWalk }
import ./lobby { Invitation }
import ./state { State }
import ./walks { ShownWalk }

// Other pairs that a player of the walk `id` might have been dealt.
pub data Swap { id: Text, player: Text, hand: Hand }

// Returns none if the viewer is entitled to see the hand that would be swapped.
fn other_world(db: State, viewer_id: Text, swap: Swap) -> State? {
  walk = try db.walks.get(swap.id)
  if swap.player == viewer_id or walk.crossings.size == 18 { return none }
  var other = copy db
  other.hands.put((swap.id, swap.player), Private(swap.player, swap.hand))
  other
}

type Outcome<T, E> = replied(T) | refused(E)

fn outcome<T, E>(call: fn() -> T fails E) -> Outcome<T, E> {
  :replied(call() catch refusal { return :refused(refusal) })
}

pub type Query = show(id: Text) | open_walks | past_walks | invitation(code: Text) | my_name

type Reply =
  | walk(ShownWalk)
  | open(List<OpenWalk>)
  | past(List<PastWalk>)
  | invitation(Invitation)
  | name(Text)

fn Query.run(self, user: User, db: State, now: Now) -> Reply {
  match self {
    :show(id) => :walk(walks.show(user, db, now, id))
    :open_walks => :open(home.open_walks(user, db))
    :past_walks => :past(home.past_walks(user, db))
    :invitation(code) => :invitation(lobby.invitation(user, db, code))
    :my_name => :name(account.my_name(user, db))
  }
}

// Until a walk ends, giving one of its players any other pairs makes no difference to what anyone
// else is shown, or to how they're refused.
pub fn queries_hide_pairs(
  db: State,
  user: User,
  now: Now,
  query: Query,
  swap: Swap,
) -> ProofOnly<Bool> fails nothing {
  claim result

  other = other_world(db, user.id, swap) else return proof_only(true)
  here = outcome(() => query.run(user, db, now))
  there = outcome(() => query.run(user, other, now))
  proof_only(identical(here, there))
}
