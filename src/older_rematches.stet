// All that's known of how older releases saved "Walk again". Nothing here touches a rematch that's
// started today.
//
// A finished walk had one rematch on offer. It kept that rematch's code in `older_offer`, and who
// had been removed from it in `older_removed`, and the rematch had no `removed` list of its own.
// The oldest have no `rematch_of` either, so only the code leads to them. Nothing says who was
// removed from a rematch that wasn't on offer, so it's offered to nobody.
import server/backend { User }
import ./access
import ./codes
import ./state { State }
import ./walk { Walk }

// Who has been removed from a rematch of `finished`, whichever way that was saved.
pub spec fn removed_from(rematch: Walk, finished: Walk) -> [Text] {
  rematch.removed else finished.older_removed
}

// The older rematch that `finished` offers, if this player is on it or could join it.
pub fn offered_to(db: State, finished: Walk, player: Text) -> Walk? {
  (_, rematch) = try db.walks.find(it => it.code, codes.key(try finished.older_offer))
  if rematch.removed is not none { return none }
  may_join = rematch.has_room() and not finished.older_removed.has(player)
  if may_join or rematch.players.has(player) { rematch } else { none }
}

// Removing `player` has given `walk` a new code, which an offer of it has to follow.
pub fn note_removal(edit db: State, host: User, walk: Walk, player: Text, old_code: Text) {
  finished_id = walk.rematch_of else return
  finished = access.walk(db, host, finished_id)
  if finished.older_offer != old_code { return }
  older_removed = finished.players.filter(it => it == player or finished.older_removed.has(it))
  db.walks.put(finished_id, Walk { ..finished, older_offer: walk.code, older_removed })
}
