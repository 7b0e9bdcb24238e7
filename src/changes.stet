// How a walk may change, for `State.rules`. Each function is given the walk as it was and as it's
// being saved. Those are none before it's started and after it's called off. They don't use the
// mutations' checks, so that a mistake there can't hide itself here.
import ./bots { is_bot }
import ./state { State }
import ./walk { Walk }

// Whether a later walk of a match is being dealt. It takes its host and its players from the walk
// before it, as `carries_on_its_match` demands.
pub fn is_carried_on(was: Walk?, walk: Walk) -> Bool { was is none and walk.previous is not none }

pub fn keeps_its_host(was: Walk?, saved: Walk?, user_id: Text) -> Bool {
  walk = saved else return true
  is_carried_on(was, walk) or walk.host_id == (was?.host_id else user_id)
}

pub fn seats_only_the_caller(was: Walk?, saved: Walk?, user_id: Text) -> Bool {
  walk = saved else return true
  is_carried_on(was, walk) or walk.players.all(player => {
    player == user_id
      or (is_bot(player) and user_id == walk.host_id)
      or (was is some(earlier) and earlier.players.has(player))
  })
}

pub fn only_the_host_removes(was: Walk?, saved: Walk?, user_id: Text) -> Bool {
  earlier = was else return true
  if user_id == earlier.host_id { return true }
  walk = saved else return false
  earlier.players.all(player => player == user_id or walk.players.has(player))
}

pub fn lets_a_result_stand(was: Walk?, saved: Walk?, user_id: Text, now: Moment) -> Bool {
  (some(earlier), none) = (was, saved) else return true
  made = earlier.crossings.size
  if (made == 0 and earlier.number == 1) or is_alone(earlier, user_id) { return true }
  awaited = earlier.players[made % earlier.players.size]
  is_a_day_overdue = now >= earlier.moved_at + earlier.pace.turn_time + 24h
  awaited != user_id and not is_bot(awaited) and is_a_day_overdue
}

fn is_alone(walk: Walk, user_id: Text) -> Bool {
  walk.players.all(player => player == user_id or is_bot(player))
}

pub fn keeps_the_hosts_seat(was: Walk?, saved: Walk?) -> Bool {
  walk = saved else return true
  if was is some(earlier) and not earlier.players.has(earlier.host_id) { return true }
  is_carried_on(was, walk) or walk.players.has(walk.host_id)
}

pub fn lets_a_stranger_only_join(was: Walk?, saved: Walk?, user_id: Text) -> Bool {
  earlier = was else return true
  if earlier.players.has(user_id) { return true }
  walk = saved else return false

  // The server isn't a player either, and only makes the bots' crossings.
  if user_id == "" and earlier.is_dealt {
    return walk == Walk { ..earlier, crossings: walk.crossings, moved_at: walk.moved_at }
  }

  walk.players == earlier.players + [user_id] and walk == Walk { ..earlier, players: walk.players }
}

// A new code breaks every invitation that's been sent, which is only worth it to keep a person out.
pub fn keeps_its_code(was: Walk?, saved: Walk?, user_id: Text) -> Bool {
  (some(earlier), some(walk)) = (was, saved) else return true
  walk.code == earlier.code or earlier.players.any(player => {
    player != user_id and not is_bot(player) and not walk.players.has(player)
  })
}

// The offer of a rematch goes by which walk it's a rematch of, and by who has been removed from it.
pub fn remembers_removals(was: Walk?, saved: Walk?, user_id: Text) -> Bool {
  (some(earlier), some(walk)) = (was, saved) else return true
  if walk.rematch_of != earlier.rematch_of { return false }
  (some(known), some(removed)) =
    (earlier.removed, walk.removed) else return walk.removed == earlier.removed
  ousted = earlier.players.filter(player => {
    player != user_id and not is_bot(player) and not walk.players.has(player)
  })

  known.all(player => removed.has(player))
    and ousted.all(player => removed.has(player))
    and removed.all(player => known.has(player) or ousted.has(player))
}

pub fn is_dealt_once_by_host(was: Walk?, saved: Walk?, user_id: Text) -> Bool {
  walk = saved else return true
  earlier = was else return not walk.is_dealt or is_carried_on(was, walk)
  if earlier.is_dealt { return walk.is_dealt and walk.players == earlier.players }
  not walk.is_dealt or user_id == earlier.host_id
}

pub fn only_adds_a_crossing(was: Walk?, saved: Walk?) -> Bool {
  earlier = was else return true
  walk = saved else return earlier.stage() != :finished
  made = earlier.crossings.size
  made <= walk.crossings.size <= made + 1 and walk.crossings[..made] == earlier.crossings
}

pub fn is_in_turn(was: Walk?, saved: Walk?, user_id: Text, now: Moment) -> Bool {
  (some(earlier), some(walk)) = (was, saved) else return true
  turn = earlier.crossings.size
  if walk.crossings.size == turn { return true }
  if not earlier.is_dealt { return false }
  player = earlier.players[turn % earlier.players.size]

  // The server's own changes have no user.
  if player == user_id or (is_bot(player) and user_id == "") { return true }
  is_time_up = now >= earlier.moved_at + earlier.pace.turn_time
  is_time_up and earlier.players.has(user_id) and walk.squirrel_turns.has(turn)
}

// `is_in_turn` demands a mark on a crossing that one player makes for another. This allows no other
// change to the marks.
pub fn marks_just_the_squirrels(was: Walk?, saved: Walk?, user_id: Text) -> Bool {
  walk = saved else return true
  earlier = was else return walk.squirrel_turns.is_empty()
  if walk.squirrel_turns == earlier.squirrel_turns { return true }
  turn = earlier.crossings.size
  walk.squirrel_turns == earlier.squirrel_turns + [turn]
    and walk.crossings.size > turn
    and earlier.players.has(user_id)
    and earlier.players[turn % earlier.players.size] != user_id
}

pub fn gives_each_turn_its_time(was: Walk?, saved: Walk?, now: Moment) -> Bool {
  (some(earlier), some(walk)) = (was, saved) else return true
  is_new_turn = walk.is_dealt != earlier.is_dealt or walk.crossings.size != earlier.crossings.size
  walk.pace == earlier.pace and walk.moved_at == if is_new_turn { now } else { earlier.moved_at }
}

// A later walk comes out of the break after the one before it, and ends that break. It has nothing
// of that walk's play, and its first turn is one seat on.
pub fn carries_on_its_match(before: State, after: State, id: Text, now: Moment) -> Bool {
  walk = after.walks.get(id) else return true
  if before.walks.get(id) is some(was) {
    return (walk.length, walk.number, walk.previous) == (was.length, was.number, was.previous)
  }

  last_id = walk.previous else return true
  last = before.walks.get(last_id) else return false
  last.is_in_break()
    and after.walks.get(last_id)?.next_id() == id
    and (walk.host_id, walk.code, walk.pace) == (last.host_id, last.code, last.pace)
    and (walk.length, walk.number) == (last.length, last.number + 1)
    and walk.players == last.players[1..] + last.players[..1]
    and walk.crossings.is_empty()
    and walk.moved_at == now
}

pub fn readies_only_the_caller(was: Walk?, saved: Walk?, user_id: Text) -> Bool {
  walk = saved else return true
  earlier = was else return walk.ready.is_empty()
  walk.ready == earlier.ready or (earlier.is_in_break() and walk.ready == earlier.ready + [user_id])
}

pub fn hurries_nobody(was: Walk?, saved: Walk?, now: Moment) -> Bool {
  (some(earlier), some(walk)) = (was, saved) else return true
  if earlier.sequel is :dealt(_) or walk.sequel is not :dealt(_) { return true }
  now >= earlier.moved_at + earlier.pace.turn_time
    or earlier.players.all(player => is_bot(player) or walk.ready.has(player))
}

pub fn ends_a_break_once(before: State, after: State, id: Text) -> Bool {
  (some(earlier), some(walk)) = (before.walks.get(id), after.walks.get(id)) else return true
  match (earlier.sequel, walk.sequel) {
    (:nothing_yet, :dealt(next_id)) => {
      not before.walks.has(next_id) and after.walks.get(next_id)?.previous == id
    }
    (:nothing_yet, :called_off) => true
    (:dealt(next_id), :called_off) => before.walks.has(next_id) and not after.walks.has(next_id)
    else => walk.sequel == earlier.sequel
  }
}

// A match that's called off says so on its last finished walk. `lets_a_result_stand` says when its
// walk in play may be removed.
pub fn calls_a_match_off_fairly(before: State, after: State, id: Text, user_id: Text) -> Bool {
  earlier = before.walks.get(id) else return true
  walk = after.walks.get(id) else {
    last_id = earlier.previous else return true
    return after.walks.get(last_id)?.sequel == :called_off
  }

  if earlier.sequel != :nothing_yet or walk.sequel != :called_off { return true }
  user_id == earlier.host_id and is_alone(earlier, user_id)
}
