// A walk is one game, as it's saved.
import calls
import server/store
import ../share/setup { Title, max_players, min_players }
import ./codes

// Their ids, in the order of their turns. Nobody has two seats.
pub type Players = List<Text>
  where it.size <= max_players and every i in 0..it.size {
    every j in 0..i { it[i] != it[j] }
  }

pub data Walk {
  title: Title,
  host_id: Text,
  code: Text,  // Whoever has this may join.
  players: Players,
  is_dealt: Bool = false,
} where not is_dealt or players.size >= min_players

pub fn Walk.check_is_gathering(self) {
  if @is_dealt { fail calls.invalid("This walk has already set off.") }
}

pub data WalkIndexes { player: store.Index<Text>, code: store.Index<Text> }

pub WalkIndexes is store.Indexes<Text, Walk> {
  fn add_keys(edit self, _id: Text, walk: Walk) {
    @code.add_unique(codes.key(walk.code))
    for player in walk.players { @player.add(player) }
  }
}
