// A walk, as one of its players sees it.
import server/backend { User }
import ../share/braid { Crossing }
import ../share/scoring { Hand }
import ./access
import ./account
import ./bots
import ./state { State }
import ./walk { Stage }

// `hand` is none until the pairs are dealt, and while they are hidden from this player.
pub data Seat {
  key player: Text,
  name: Text,
  is_mine: Bool,
  is_host: Bool,
  is_bot: Bool,
  is_next: Bool,
  hand: Hand?,
}

pub data ShownWalk {
  id: Text,
  title: Text,
  code: Text,
  is_hosting: Bool,
  stage: Stage,
  seats: List<Seat>,
  crossings: List<Crossing>,
}

export query show(user: User, db: State, id: Text) -> ShownWalk {
  walk = access.walk(db, user, id)
  seats = walk.players.map(player => Seat {
    player,
    name: account.name_of(db, player),
    is_mine: player == user.id,
    is_host: player == walk.host_id,
    is_bot: bots.is_bot(player),
    is_next: walk.next_player() == player,
    hand: access.hand(db, user.id, id, player),
  })

  ShownWalk {
    id,
    title: walk.title,
    code: walk.code,
    is_hosting: walk.host_id == user.id,
    stage: walk.stage(),
    seats,
    crossings: walk.crossings,
  }
}
