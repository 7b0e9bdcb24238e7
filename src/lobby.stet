// Gathering the players for a walk.
import server/backend { Tx, User }
import ../share/setup { Title }
import ./state { State }
import ./walk { Walk }

// Returns the new walk's id.
export mutation start(user: User, edit db: State, edit tx: Tx, title: Title) -> Text {
  id = tx.new_id()
  db.walks.insert(id, Walk { title, host_id: user.id, players: [user.id] })
  id
}
