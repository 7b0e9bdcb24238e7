// How a walk may change, for `State.rules`. Each function is given the walk as it was and as it's
// being saved. Those are none before it's started and after it's called off. They don't use the
// mutations' checks, so that a mistake there can't hide itself here.
import ./bots { is_bot }
import ./walk { Walk }

pub fn keeps_its_host(was: Walk?, saved: Walk?, user_id: Text) -> Bool {
  walk = saved else return true
  walk.host_id == (was?.host_id else user_id)
}

pub fn seats_only_the_caller(was: Walk?, saved: Walk?, user_id: Text) -> Bool {
  walk = saved else return true
  walk.players.all(player => {
    player == user_id
      or (is_bot(player) and user_id == walk.host_id)
      or (was is some(earlier) and earlier.players.has(player))
  })
}

pub fn only_the_host_removes(was: Walk?, saved: Walk?, user_id: Text) -> Bool {
  earlier = was else return true
  if user_id == earlier.host_id { return true }
  walk = saved else return false
  earlier.players.all(player => player == user_id or walk.players.has(player))
}

pub fn lets_a_result_stand(was: Walk?, saved: Walk?, user_id: Text, now: Moment) -> Bool {
  (some(earlier), none) = (was, saved) else return true
  made = earlier.crossings.size
  if made == 0 or earlier.players.all(player => player == user_id or is_bot(player)) { return true }
  awaited = earlier.players[made % earlier.players.size]
  is_a_day_overdue = now >= earlier.moved_at + earlier.pace.turn_time + 24h
  awaited != user_id and not is_bot(awaited) and is_a_day_overdue
}

pub fn keeps_the_hosts_seat(was: Walk?, saved: Walk?) -> Bool {
  walk = saved else return true
  if was is some(earlier) and not earlier.players.has(earlier.host_id) { return true }
  walk.players.has(walk.host_id)
}

pub fn lets_a_stranger_only_join(was: Walk?, saved: Walk?, user_id: Text) -> Bool {
  earlier = was else return true
  if earlier.players.has(user_id) { return true }
  walk = saved else return false

  // The server isn't a player either, and only makes the bots' crossings.
  if user_id == "" and earlier.is_dealt {
    return walk == Walk { ..earlier, crossings: walk.crossings, moved_at: walk.moved_at }
  }

  walk.players == earlier.players + [user_id] and walk == Walk { ..earlier, players: walk.players }
}

// A new code breaks every invitation that's been sent, which is only worth it to keep a person out.
pub fn keeps_its_code(was: Walk?, saved: Walk?, user_id: Text) -> Bool {
  (some(earlier), some(walk)) = (was, saved) else return true
  walk.code == earlier.code or earlier.players.any(player => {
    player != user_id and not is_bot(player) and not walk.players.has(player)
  })
}

pub fn is_dealt_once_by_host(was: Walk?, saved: Walk?, user_id: Text) -> Bool {
  walk = saved else return true
  earlier = was else return not walk.is_dealt
  if earlier.is_dealt { return walk.is_dealt and walk.players == earlier.players }
  not walk.is_dealt or user_id == earlier.host_id
}

pub fn only_adds_a_crossing(was: Walk?, saved: Walk?) -> Bool {
  earlier = was else return true
  walk = saved else return earlier.stage() != :finished
  made = earlier.crossings.size
  made <= walk.crossings.size <= made + 1 and walk.crossings[..made] == earlier.crossings
}

pub fn is_in_turn(was: Walk?, saved: Walk?, user_id: Text, now: Moment) -> Bool {
  (some(earlier), some(walk)) = (was, saved) else return true
  turn = earlier.crossings.size
  if walk.crossings.size == turn { return true }
  if not earlier.is_dealt { return false }
  player = earlier.players[turn % earlier.players.size]

  // The server's own changes have no user.
  if player == user_id or (is_bot(player) and user_id == "") { return true }
  is_time_up = now >= earlier.moved_at + earlier.pace.turn_time
  is_time_up and earlier.players.has(user_id) and walk.squirrel_turns.has(turn)
}

// `is_in_turn` demands a mark on a crossing that one player makes for another. This allows no other
// change to the marks.
pub fn marks_just_the_squirrels(was: Walk?, saved: Walk?, user_id: Text) -> Bool {
  walk = saved else return true
  earlier = was else return walk.squirrel_turns.is_empty()
  if walk.squirrel_turns == earlier.squirrel_turns { return true }
  turn = earlier.crossings.size
  walk.squirrel_turns == earlier.squirrel_turns + [turn]
    and walk.crossings.size > turn
    and earlier.players.has(user_id)
    and earlier.players[turn % earlier.players.size] != user_id
}

pub fn gives_each_turn_its_time(was: Walk?, saved: Walk?, now: Moment) -> Bool {
  (some(earlier), some(walk)) = (was, saved) else return true
  is_new_turn = walk.is_dealt != earlier.is_dealt or walk.crossings.size != earlier.crossings.size
  walk.pace == earlier.pace and walk.moved_at == if is_new_turn { now } else { earlier.moved_at }
}
