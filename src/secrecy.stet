// Proofs that the secret pairs stay secret. Nothing calls them. Each makes the same call in two
// worlds, which differ only in one hidden hand. Each query and mutation needs one that has its
// name, which test/secrecy.sh checks.
import server/backend { Now, Tx, User }
import server/private_rows { Private }
import ../share/braid { Gap, Way }
import ../share/scoring { Hand }
import ./account
import ./breaks { DealNow, Ready }
import ./dealing { Deal }
import ./home
import ./lobby { Removal, Start }
import ./rematch { Rematch }
import ./scoreboard
import ./squirrel { Squirrel }
import ./state { State }
import ./turns
import ./walk { Walk }
import ./walks

// Other pairs that a player of the walk `id` might have been dealt.
pub data Swap { id: Text, player: Text, hand: Hand }

// Returns none if the viewer is entitled to see the hand that would be swapped.
fn other_world(db: State, viewer_id: Text, swap: Swap) -> State? {
  walk = try db.walks.get(swap.id)
  if swap.player == viewer_id or walk.crossings.size == 18 { return none }
  var other = copy db
  other.hands.put((swap.id, swap.player), Private(swap.player, swap.hand))
  other
}

type Outcome<T, E> = replied(T) | refused(E)

fn outcome<T, E>(call: fn() -> T fails E) -> Outcome<T, E> {
  :replied(call() catch refusal { return :refused(refusal) })
}

// Until a walk ends, giving one of its players any other pairs makes no difference to what a query
// shows anyone else, or to how they're refused.
fn query_hides_pairs<T, E>(
  db: State,
  user: User,
  swap: Swap,
  ask: fn(State) -> T fails E,
) -> ProofOnly<Bool> fails nothing {
  other = other_world(db, user.id, swap) else return proof_only(true)
  (here, there) = (outcome(() => ask(db)), outcome(() => ask(other)))
  proof_only(identical(here, there))
}

// A scoreboard only opens the hands of finished walks, and those are the same in both worlds.
proof fn scoreboards_agree(db: State, user: User, swap: Swap) {
  claim if other_world(db, user.id, swap) is some(other) {
    every walk: Walk {
      if scoreboard.scores_so_far(db, user, walk) returns here {
        if scoreboard.scores_so_far(other, user, walk) returns there { identical(here, there) }
      }
    }
  }
}

pub fn show_hides_pairs(db: State, user: User, swap: Swap, now: Now, id: Text) -> ProofOnly<Bool> {
  claim result

  proof scoreboards_agree(db, user, swap)
  query_hides_pairs(db, user, swap, world => walks.show(user, world, now, id))
}

pub fn open_walks_hides_pairs(db: State, user: User, swap: Swap) -> ProofOnly<Bool> {
  claim result

  query_hides_pairs(db, user, swap, world => home.open_walks(user, world))
}

pub fn past_walks_hides_pairs(db: State, user: User, swap: Swap) -> ProofOnly<Bool> {
  claim result

  proof scoreboards_agree(db, user, swap)
  query_hides_pairs(db, user, swap, world => home.past_walks(user, world))
}

pub fn invitation_hides_pairs(db: State, user: User, swap: Swap, code: Text) -> ProofOnly<Bool> {
  claim result

  query_hides_pairs(db, user, swap, world => lobby.invitation(user, world, code))
}

pub fn my_name_hides_pairs(db: State, user: User, swap: Swap) -> ProofOnly<Bool> {
  claim result

  query_hides_pairs(db, user, swap, world => account.my_name(user, world))
}

// What any mutation is given, and the hand to swap.
pub data Trial { db: State, user: User, tx: Tx, swap: Swap }

// Nor does it make a difference to a mutation's reply or refusal, or to the walks and names that
// it saves, where a query could show it later.
fn Trial.hides_pairs<T, E>(self, mutate: fn(edit State, edit Tx) -> T fails E) -> ProofOnly<Bool>
    fails nothing {
  other = other_world(@db, @user.id, @swap) else return proof_only(true)
  (here, saved_here) = try_out(copy @db, copy @tx, mutate)
  (there, saved_there) = try_out(other, copy @tx, mutate)
  proof_only(identical(here, there) and look_alike(saved_here, saved_there))
}

fn try_out<T, E>(
  take db: State,
  take tx: Tx,
  mutate: fn(edit State, edit Tx) -> T fails E,
) -> (Outcome<T, E>, State) {
  // allow(lost-edit): this is a dry run.
  reply = mutate(edit db, edit tx) catch refusal { return (:refused(refusal), db) }
  (:replied(reply), db)
}

spec fn look_alike(one: State, other: State) -> Bool {
  // A new table won't compile until it's listed here.
  State { names, walks: saved, hands: _ } = one
  identical(names, other.names) and identical(saved, other.walks)
}

// A mutation that draws random numbers does so before it reads anything, so its proof takes any
// change that could be drawn.
pub fn start_hides_pairs(trial: Trial, change: Start) -> ProofOnly<Bool> {
  claim result

  trial.hides_pairs((db, tx) => change.save(trial.user, edit db, edit tx))
}

pub fn join_hides_pairs(trial: Trial, code: Text) -> ProofOnly<Bool> {
  claim result

  trial.hides_pairs((db, _) => lobby.join(trial.user, edit db, code))
}

pub fn add_bot_hides_pairs(trial: Trial, id: Text) -> ProofOnly<Bool> {
  claim result

  trial.hides_pairs((db, _) => lobby.add_bot(trial.user, edit db, id))
}

pub fn leave_hides_pairs(trial: Trial, id: Text) -> ProofOnly<Bool> {
  claim result

  trial.hides_pairs((db, _) => lobby.leave(trial.user, edit db, id))
}

pub fn remove_hides_pairs(trial: Trial, change: Removal) -> ProofOnly<Bool> {
  claim result

  trial.hides_pairs((db, tx) => change.save(trial.user, edit db, edit tx))
}

pub fn call_off_hides_pairs(trial: Trial, id: Text) -> ProofOnly<Bool> {
  claim result

  trial.hides_pairs((db, tx) => lobby.call_off(trial.user, edit db, edit tx, id))
}

pub fn deal_hides_pairs(trial: Trial, change: Deal) -> ProofOnly<Bool> {
  claim result

  trial.hides_pairs((db, tx) => change.save(trial.user, edit db, edit tx))
}

pub fn ready_hides_pairs(trial: Trial, change: Ready) -> ProofOnly<Bool> {
  claim result

  trial.hides_pairs((db, tx) => change.save(trial.user, edit db, edit tx))
}

pub fn deal_now_hides_pairs(trial: Trial, change: DealNow) -> ProofOnly<Bool> {
  claim result

  trial.hides_pairs((db, tx) => change.save(trial.user, edit db, edit tx))
}

pub fn cross_hides_pairs(trial: Trial, id: Text, seen: Int, gap: Gap, way: Way) -> ProofOnly<Bool> {
  claim result

  trial.hides_pairs((db, tx) => turns.cross(trial.user, edit db, edit tx, id, seen, gap, way))
}

pub fn call_hides_pairs(trial: Trial, change: Squirrel) -> ProofOnly<Bool> {
  claim result

  trial.hides_pairs((db, tx) => change.save(trial.user, edit db, edit tx))
}

pub fn walk_again_hides_pairs(trial: Trial, change: Rematch) -> ProofOnly<Bool> {
  claim result

  trial.hides_pairs((db, tx) => change.save(trial.user, edit db, edit tx))
}

// The pairs that a deal hands out aren't saved yet, so here it's the draw that differs, and the
// trial's `swap` isn't used.
fn Trial.hides_draw<C, E>(
  self,
  one: C,
  other: C,
  save: fn(C, edit State, edit Tx) fails E,
) -> ProofOnly<Bool> fails nothing {
  (here, saved_here) = try_out(copy @db, copy @tx, (db, tx) => save(one, edit db, edit tx))
  (there, saved_there) = try_out(copy @db, copy @tx, (db, tx) => save(other, edit db, edit tx))
  proof_only(identical(here, there) and look_alike(saved_here, saved_there))
}

// The prover needs a claim for each kind of change that deals.
pub fn deal_hides_its_draw(trial: Trial, one: Deal, other: Deal) -> ProofOnly<Bool> {
  claim if one.differs_only_in_hands(other) { result }

  trial.hides_draw(one, other, (change, db, tx) => change.save(trial.user, edit db, edit tx))
}

pub fn ready_hides_its_draw(trial: Trial, one: Ready, other: Ready) -> ProofOnly<Bool> {
  claim if one.id == other.id { result }

  trial.hides_draw(one, other, (change, db, tx) => change.save(trial.user, edit db, edit tx))
}

pub fn deal_now_hides_its_draw(trial: Trial, one: DealNow, other: DealNow) -> ProofOnly<Bool> {
  claim if one.id == other.id { result }

  trial.hides_draw(one, other, (change, db, tx) => change.save(trial.user, edit db, edit tx))
}

// A computer player makes the same crossing whatever pairs anyone else has.
pub fn bots_ignore_others_pairs(db: State, tx: Tx, id: Text, swap: Swap) -> ProofOnly<Bool>
    fails nothing {
  claim result

  bot = db.walks.get(id)?.next_player() else return proof_only(true)
  other = other_world(db, bot, swap) else return proof_only(true)
  (here, there) = (after_bots_turn(copy db, copy tx, id), after_bots_turn(other, copy tx, id))
  proof_only(look_alike(here, there))
}

fn after_bots_turn(take db: State, take tx: Tx, id: Text) -> State {
  // allow(lost-edit): this is a dry run.
  turns.cross_for_bot(edit db, edit tx, id)
  db
}
