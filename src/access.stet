// Who may see and do what. Queries and mutations get their rows from these functions, and don't
// test the user themselves.
import server/backend { User }
import ./state { State }
import ./walk { Walk }

// The user's walks that haven't ended, newest first, each with its id.
pub fn open_walks(db: State, user: User) -> List<(Text, Walk)> {
  db.walks.all_with_key(it => it.player, user.id).reversed().to_list()
}
