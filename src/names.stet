// What a walk's players are called. share/naming.stet has the steps that a name goes through.
import ../share/naming { are_distinct, cleaned, numbered }
import ./bots { Bot }
import ./state { State }
import ./walk { Walk }

// A person's or a computer player's own name, which has no number.
pub fn of_account(db: State, player: Str) -> Text {
  if Bot.from_name(player) is some(bot) { return bot.title }
  cleaned(db.names.get(player) else panic("joining saves a name"))
}

// Each player's name, in the order of `walk.players`. Every screen gets its names from here.
pub fn of_players(db: State, walk: Walk) -> List<Text> {
  claim result.size == walk.players.size and are_distinct(result)

  // The host was the first to join, and the deal only changes where the order starts.
  host = walk.players.find(walk.host_id) else panic("a host stays on their walk")
  arrivals = walk.players[host..] + walk.players[..host]
  names = numbered(arrivals.map(player => of_account(db, player)))
  first = names.size - host
  names[first..] + names[..first]
}

pub fn of_player(db: State, walk: Walk, player: Text) -> Text {
  of_players(db, walk)[walk.players.find(player) else panic("only a walk's players are named")]
}
