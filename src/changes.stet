// How the tables may change, by subject. `State.rules` runs all of these after every change. They
// don't use the mutations' checks, so that a mistake there can't hide itself here.
//
// `keeps_rule` checks a rule on every save. The `proved require` under it has the prover show that
// no mutation or job can break it, and Stet wants one of those for each rule.
import server/saved_state { Tx }
import ../share/setup { max_daily_walks, max_open_walks }
import ./bots { is_bot }
import ./state { State }
import ./walk { Walk }

// `user_id` is who made it. The server's own changes have "".
pub data Change { before: read State, after: read State, user_id: Str, now: Moment }

// A walk that changed, as it was and as it's being saved. Those are none before it's started and
// after it's called off.
data Row { id: Str, was: read Walk?, saved: read Walk? }

// Whether `holds` is true of every walk that changed.
fn Change.walks(self, holds: fn(Row) -> Bool) -> Bool {
  @after.walks.all_changes(@before.walks, (id, was, saved) => holds(Row { id, was, saved }))
}

pub fn Change.account_rules(self, edit tx: Tx) {
  only_own_name = @after.names.all_changes(@before.names, (id, _, _) => id == @user_id)
  tx.guard_rule("nobody can set someone else's name", only_own_name)
}

pub fn Change.lobby_rules(self, edit tx: Tx) {
  hosts = tx.keeps_rule("a walk's host is whoever started it", @walks(row => {
    walk = row.saved else return true
    is_carried_on(row.was, walk) or walk.host_id == (row.was?.host_id else @user_id)
  }))

  proved require hosts

  seats = tx.keeps_rule("nobody is put in a walk by someone else", @walks(row => {
    walk = row.saved else return true
    is_carried_on(row.was, walk) or walk.players.all(player => {
      player == @user_id
        or (is_bot(player) and @user_id == walk.host_id)
        or (row.was is some(earlier) and earlier.players.has(player))
    })
  }))

  proved require seats

  removals = tx.keeps_rule("only the host removes others or calls a walk off", @walks(row => {
    earlier = row.was else return true
    if @user_id == earlier.host_id { return true }
    walk = row.saved else return false
    earlier.players.all(player => player == @user_id or walk.players.has(player))
  }))

  proved require removals

  stays = tx.keeps_rule("a host stays on their walk", @walks(row => {
    walk = row.saved else return true
    if row.was is some(earlier) and not earlier.players.has(earlier.host_id) { return true }
    is_carried_on(row.was, walk) or walk.players.has(walk.host_id)
  }))

  proved require stays
}

pub fn Change.deal_rules(self, edit tx: Tx) {
  deals = tx.keeps_rule("only the host deals, and that fixes the players", @walks(row => {
    walk = row.saved else return true
    earlier = row.was else return not walk.is_dealt or is_carried_on(row.was, walk)
    if earlier.is_dealt { return walk.is_dealt and walk.players == earlier.players }
    not walk.is_dealt or @user_id == earlier.host_id
  }))

  proved require deals

  are_fixed = @after.hands.all_changes(@before.hands, (key, was, saved) => {
    if saved is none { return not @after.walks.has(key.0) }
    was is none
      and @before.walks.get(key.0)?.is_dealt != true
      and @after.walks.get(key.0)?.is_dealt == true
  })

  pairs = tx.keeps_rule("pairs come with the deal, and never change", are_fixed)
  proved require pairs
}

pub fn Change.turn_rules(self, edit tx: Tx) {
  braids = tx.keeps_rule("a crossing is never changed, and a finished walk stays", @walks(row => {
    earlier = row.was else return true
    walk = row.saved else return earlier.stage() != :finished
    made = earlier.crossings.size
    made <= walk.crossings.size <= made + 1 and walk.crossings[..made] == earlier.crossings
  }))

  proved require braids

  turns = tx.keeps_rule("nobody takes another player's turn", @walks(row => {
    (some(earlier), some(walk)) = (row.was, row.saved) else return true
    turn = earlier.crossings.size
    if walk.crossings.size == turn { return true }
    if not earlier.is_dealt { return false }
    player = earlier.players[turn % earlier.players.size]
    if player == @user_id or (is_bot(player) and @user_id == "") { return true }
    is_time_up = @now >= earlier.moved_at + earlier.pace.turn_time
    is_time_up and earlier.players.has(@user_id) and walk.squirrel_turns.has(turn)
  }))

  proved require turns

  // The last rule demands a mark on a crossing that one player makes for another. This one allows
  // no other change to the marks.
  marks = tx.keeps_rule("just the squirrels' crossings are marked, and stay so", @walks(row => {
    walk = row.saved else return true
    earlier = row.was else return walk.squirrel_turns.is_empty()
    if walk.squirrel_turns == earlier.squirrel_turns { return true }
    turn = earlier.crossings.size
    walk.squirrel_turns == earlier.squirrel_turns + [turn]
      and walk.crossings.size > turn
      and earlier.players.has(@user_id)
      and earlier.players[turn % earlier.players.size] != @user_id
  }))

  proved require marks

  times = tx.keeps_rule("every turn gets its full time", @walks(row => {
    (some(earlier), some(walk)) = (row.was, row.saved) else return true
    is_new_turn = walk.is_dealt != earlier.is_dealt or walk.crossings.size != earlier.crossings.size
    walk.pace == earlier.pace and walk.moved_at == if is_new_turn { @now } else { earlier.moved_at }
  }))

  proved require times
}

pub fn Change.invitation_rules(self, edit tx: Tx) {
  strangers = tx.keeps_rule("a stranger changes a walk only by joining it", @walks(row => {
    earlier = row.was else return true
    if earlier.players.has(@user_id) { return true }
    walk = row.saved else return false

    // The server isn't a player either, and only makes the bots' crossings.
    if @user_id == "" and earlier.is_dealt {
      return walk == Walk { ..earlier, crossings: walk.crossings, moved_at: walk.moved_at }
    }

    walk.players == earlier.players + [@user_id]
      and walk == Walk { ..earlier, players: walk.players }
  }))

  proved require strangers

  // A new code breaks every invitation that's been sent, which is only worth it to keep a person
  // out.
  codes = tx.keeps_rule("a code only changes when a person is removed", @walks(row => {
    (some(earlier), some(walk)) = (row.was, row.saved) else return true
    walk.code == earlier.code or earlier.players.any(player => @ousts(player, walk))
  }))

  proved require codes

  // The offer of a rematch goes by which walk it's a rematch of, and by who was removed from it.
  memories = tx.keeps_rule("a rematch remembers just who was removed from it", @walks(row => {
    (some(earlier), some(walk)) = (row.was, row.saved) else return true
    if walk.rematch_of != earlier.rematch_of { return false }
    (some(known), some(removed)) =
      (earlier.removed, walk.removed) else return walk.removed == earlier.removed
    ousted = earlier.players.filter(player => @ousts(player, walk))
    known.all(player => removed.has(player))
      and ousted.all(player => removed.has(player))
      and removed.all(player => known.has(player) or ousted.has(player))
  }))

  proved require memories
}

pub fn Change.match_rules(self, edit tx: Tx) {
  // A later walk comes out of the break after the one before it, and ends that break. It has
  // nothing of that walk's play, and its first turn is one seat on.
  chained = tx.keeps_rule("a match's next walk carries on from its last", @walks(row => {
    walk = row.saved else return true
    if row.was is some(earlier) {
      return (walk.length, walk.number, walk.previous)
        == (earlier.length, earlier.number, earlier.previous)
    }

    last_id = walk.previous else return true
    last = @before.walks.get(last_id) else return false
    last.is_in_break()
      and @after.walks.get(last_id)?.next_id() == row.id
      and (walk.host_id, walk.code, walk.pace) == (last.host_id, last.code, last.pace)
      and (walk.length, walk.number) == (last.length, last.number + 1)
      and walk.players == last.players[1..] + last.players[..1]
      and walk.crossings.is_empty()
      and walk.moved_at == @now
  }))

  proved require chained

  presses = tx.keeps_rule("people only say for themselves that they're ready", @walks(row => {
    walk = row.saved else return true
    earlier = row.was else return walk.ready.is_empty()
    walk.ready == earlier.ready
      or (earlier.is_in_break() and walk.ready == earlier.ready + [@user_id])
  }))

  proved require presses

  waits = tx.keeps_rule("a break lasts until all are ready or its time is up", @walks(row => {
    (some(earlier), some(walk)) = (row.was, row.saved) else return true
    if earlier.sequel is :dealt(_) or walk.sequel is not :dealt(_) { return true }
    @now >= earlier.moved_at + earlier.pace.turn_time
      or earlier.players.all(player => is_bot(player) or walk.ready.has(player))
  }))

  proved require waits

  sequels = tx.keeps_rule("a break ends once, and in one walk at most", @walks(row => {
    (some(earlier), some(walk)) = (row.was, row.saved) else return true
    match (earlier.sequel, walk.sequel) {
      (:nothing_yet, :dealt(next_id)) => {
        not @before.walks.has(next_id) and @after.walks.get(next_id)?.previous == row.id
      }
      (:nothing_yet, :called_off) => true
      (:dealt(next_id), :called_off) => @before.walks.has(next_id) and not @after.walks.has(next_id)
      else => walk.sequel == earlier.sequel
    }
  }))

  proved require sequels
}

pub fn Change.call_off_rules(self, edit tx: Tx) {
  is_fair = @walks(row => {
    (some(earlier), none) = (row.was, row.saved) else return true
    made = earlier.crossings.size
    if (made == 0 and earlier.number == 1) or @is_alone_on(earlier) { return true }
    awaited = earlier.players[made % earlier.players.size]
    is_a_day_overdue = @now >= earlier.moved_at + earlier.pace.turn_time + 24h
    awaited != @user_id and not is_bot(awaited) and is_a_day_overdue
  })

  results =
    tx.keeps_rule("a walk in play is only taken from people if one is a day overdue", is_fair)
  proved require results

  // A match that's called off says so on its last finished walk.
  is_ended = @walks(row => {
    earlier = row.was else return true
    walk = row.saved else {
      last_id = earlier.previous else return true
      return @after.walks.get(last_id)?.sequel == :called_off
    }

    if earlier.sequel != :nothing_yet or walk.sequel != :called_off { return true }
    @user_id == earlier.host_id and @is_alone_on(earlier)
  })

  endings = tx.keeps_rule("a match that's called off says so, and isn't taken in a break", is_ended)
  proved require endings

  cleared = tx.keeps_rule("a walk that's called off takes its pairs with it", @walks(row => {
    (some(earlier), none) = (row.was, row.saved) else return true
    earlier.players.all(player => not @after.hands.has((row.id, player)))
  }))

  proved require cleared
}

pub fn Change.limit_rules(self, edit tx: Tx) {
  // Nobody else can put a person on a walk, and a match's next walk takes the place of its last.
  // So only the caller's count can have gone up.
  open_now = @after.walks.count_by(it => it.open, @user_id)
  is_in_limit =
    open_now <= max_open_walks or open_now <= @before.walks.count_by(it => it.open, @user_id)
  open = tx.keeps_rule("nobody is on too many unfinished walks", is_in_limit)
  proved require open

  rested = tx.keeps_rule("nobody hosts a walk after finishing too many in a day", @walks(row => {
    (none, some(walk)) = (row.was, row.saved) else return true
    is_carried_on(row.was, walk) or @before.finished_in_a_day(@user_id, @now) < max_daily_walks
  }))

  proved require rested
}

// Whether a later walk of a match is being dealt. It takes its host and its players from the walk
// before it, as `match_rules` demands.
fn is_carried_on(was: Walk?, walk: Walk) -> Bool { was is none and walk.previous is not none }

// Whether `player` is another person, and is missing from the walk that's being saved.
fn Change.ousts(self, player: Text, saved: Walk) -> Bool {
  player != @user_id and not is_bot(player) and not saved.players.has(player)
}

fn Change.is_alone_on(self, walk: Walk) -> Bool {
  walk.players.all(player => player == @user_id or is_bot(player))
}
