// A walk is one game, as it's saved.
import server/store
import ../share/setup { Title }

pub data Walk {
  title: Title,
  host_id: Text,
  players: List<Text>,  // Their ids, in the order of their turns.
}

pub data WalkIndexes { player: store.Index<Text> }

pub WalkIndexes is store.Indexes<Text, Walk> {
  fn add_keys(edit self, _id: Text, walk: Walk) {
    for player in walk.players { @player.add(player) }
  }
}
