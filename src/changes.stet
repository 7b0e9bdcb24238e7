// How a walk may change, for `State.rules`. Each function is given the walk as it was and as it is
// now, which is none before it's started and after it's called off. They don't use the mutations'
// checks, so that a mistake there can't hide itself here.
import ./bots { is_bot }
import ./walk { Walk }

pub fn keeps_its_host(was: Walk?, now: Walk?, user_id: Text) -> Bool {
  walk = now else return true
  walk.host_id == (was?.host_id else user_id)
}

pub fn seats_only_the_caller(was: Walk?, now: Walk?, user_id: Text) -> Bool {
  walk = now else return true
  walk.players.all(player => {
    player == user_id
      or (is_bot(player) and user_id == walk.host_id)
      or (was is some(earlier) and earlier.players.has(player))
  })
}

pub fn only_the_host_removes(was: Walk?, now: Walk?, user_id: Text) -> Bool {
  earlier = was else return true
  if user_id == earlier.host_id { return true }
  walk = now else return false
  earlier.players.all(player => player == user_id or walk.players.has(player))
}

pub fn is_dealt_once_by_host(was: Walk?, now: Walk?, user_id: Text) -> Bool {
  walk = now else return true
  earlier = was else return not walk.is_dealt
  if earlier.is_dealt { return walk.is_dealt and walk.players == earlier.players }
  not walk.is_dealt or user_id == earlier.host_id
}

pub fn only_adds_a_crossing(was: Walk?, now: Walk?) -> Bool {
  earlier = was else return true
  walk = now else return earlier.stage() != :finished
  made = earlier.crossings.size
  made <= walk.crossings.size <= made + 1 and walk.crossings[..made] == earlier.crossings
}

pub fn is_in_turn(was: Walk?, now: Walk?, user_id: Text) -> Bool {
  (some(earlier), some(walk)) = (was, now) else return true
  if walk.crossings.size == earlier.crossings.size { return true }
  if not earlier.is_dealt { return false }
  player = earlier.players[earlier.crossings.size % earlier.players.size]

  // The server's own changes have no user.
  player == user_id or (is_bot(player) and user_id == "")
}
