// A walk, as one of its players sees it.
import server/backend { Now, User }
import ../share/braid { Crossing }
import ../share/naming
import ../share/scoring { Hand }
import ../share/setup { Length, Pace }
import ./access
import ./bots
import ./names
import ./scoreboard { Scoreboard }
import ./state { State }
import ./walk { Stage, Walk }

// `hand` is none until the pairs are dealt, and while they are hidden from this player.
pub data Seat {
  key player: Text,
  name: Text,
  is_mine: Bool,
  is_host: Bool,
  is_bot: Bool,
  is_next: Bool,
  is_awaited: Bool,  // They haven't pressed "Ready" in this break.
  hand: Hand?,
}

pub data ShownWalk {
  id: Text,
  title: Text,
  pace: Pace,
  length: Length,
  number: Length,
  code: Text,
  is_hosting: Bool,
  may_call_off: Bool,
  may_walk_again: Bool,
  stage: Stage,
  is_in_break: Bool,
  next_id: Text?,  // The next walk of its match, once that's dealt.
  seats: List<Seat>,
  crossings: List<Crossing>,
  squirrel_turns: List<Int>,
  seconds_left: Int,
  rematch_host: Text?,  // Whose rematch "Walk again" would take them to, or none if it starts one.
  scoreboard: Scoreboard?,
}

export query show(user: User, db: State, now: Now, id: Text) -> ShownWalk {
  // Its players, and nobody else, are shown its real braid, seats and turn.
  claim succeeds == (db.walks.get(id) is some(saved) and saved.players.has(user.id))
  claim if succeeds and db.walks.get(id) is some(saved) {
    result.crossings == saved.crossings
      and result.squirrel_turns == saved.squirrel_turns
      and (result.stage == :finished) == (saved.crossings.size == 18)
      and result.seats.map(seat => seat.player) == saved.players
      and every seat in result.seats {
        seat.is_mine == (seat.player == user.id) and seat.is_next == saved.is_turn_of(seat.player)
      }
  }

  claim if succeeds { naming.are_distinct(result.seats.map(seat => seat.name)) }

  // They're offered "Call off" just when the server would take it.
  claim if succeeds and db.walks.get(id) is some(saved) {
    result.may_call_off == db.latest_of(id, saved).1.allows_calling_off(user.id, now)
  }

  // Each dealt walk of a match has its current totals.
  claim if succeeds and db.walks.get(id) is some(saved) and saved.is_dealt and saved.length > 1 {
    result.scoreboard is some(board) and scoreboard.adds_up(db, saved, board)
  }

  // They're shown their own pairs, and everyone's at the end. Until then, they're shown no others.
  claim if succeeds {
    every seat in result.seats {
      if seat.player == user.id or result.crossings.size == 18 {
        every hand: Hand { (seat.hand == hand) == db.holds(id, seat.player, hand) }
      } else {
        seat.hand is none
      }
    }
  }

  walk = access.walk(db, user, id)
  seat_names = names.of_players(db, walk)
  seats = List.filled_by(walk.players.size, seat => {
    player = walk.players[seat]
    Seat {
      player,
      name: seat_names[seat],
      is_mine: player == user.id,
      is_host: player == walk.host_id,
      is_bot: bots.is_bot(player),
      is_next: walk.next_player() == player,
      is_awaited: walk.awaits(player),
      hand: access.hand(db, user.id, id, player),
    }
  })

  ShownWalk {
    id,
    title: walk.title,
    pace: walk.pace,
    length: walk.length,
    number: walk.number,
    code: walk.code,
    is_hosting: walk.host_id == user.id,
    may_call_off: access.may_call_off(user, db.latest_of(id, walk).1, now),
    may_walk_again: walk.is_the_end(),
    stage: walk.stage(),
    is_in_break: walk.is_in_break(),
    next_id: walk.next_id(),
    seats,
    crossings: walk.crossings,
    squirrel_turns: walk.squirrel_turns,
    seconds_left: seconds_left(walk, now),
    rematch_host: access.rematch(db, user, id, walk)
      .map(rematch => names.of_player(db, walk, rematch.host_id)),
    scoreboard: scoreboard.of_match(db, user, id, walk),
  }
}

// This goes by the server's clock, since a device's may be wrong. It's rounded up to ten seconds,
// so that the walk isn't sent afresh every time that the query runs.
fn seconds_left(walk: Walk, now: Moment) -> Int {
  max(0, (walk.due_at() - now).ms()).ceil_div(10_000) * 10
}
