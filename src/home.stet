// A player's own walks, for the first screen.
import server/backend { User }
import ./access
import ./account
import ./state { State }

pub data OpenWalk { key id: Text, title: Text, names: List<Text> }

export query open_walks(user: User, db: State) -> List<OpenWalk> {
  access.open_walks(db, user).map(((id, walk)) => OpenWalk {
    id,
    title: walk.title,
    names: walk.players.map(player => account.name_of(db, player)),
  })
}
