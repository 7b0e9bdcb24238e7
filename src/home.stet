// A player's own walks, for the first screen.
import fields
import server/backend { User }
import ../share/braid { Braid }
import ../share/dogs { Dog }
import ../share/scoring { Hand }
import ../share/setup { Length }
import ./access
import ./names
import ./scoreboard
import ./state { State }
import ./walk { Walk }

pub type WaitingFor = the_deal | me | player(name: Text) | my_ready | others_ready

pub data OpenWalk {
  key id: Text,
  title: Text,
  number: Length,
  length: Length,
  names: List<Text>,
  lineup: [Dog; 6],
  crossings: Int,
  waiting_for: WaitingFor,
}

// Those that are waiting for this player come first.
export query open_walks(user: User, db: State) -> List<OpenWalk> {
  walks = access.open_walks(db, user).map(((id, walk)) => OpenWalk {
    id,
    title: walk.title,
    number: walk.number,
    length: walk.length,
    names: names.of_players(db, walk),
    lineup: Braid.after(walk.crossings).lineup,
    crossings: walk.crossings.size,
    waiting_for: waiting_for(db, user, walk),
  })

  walks.sorted_by(walk => walk.waiting_for is not :me | :my_ready)
}

fn waiting_for(db: State, user: User, walk: Walk) -> WaitingFor {
  if walk.is_in_break() {
    return if walk.awaits(user.id) { :my_ready } else { :others_ready }
  }

  next = walk.next_player() else return :the_deal
  if next == user.id { :me } else { :player(names.of_player(db, walk, next)) }
}

pub data PastWalk {
  id: Text,
  title: Text,
  number: Length,
  length: Length,
  rivals: Text,  // The record is sorted by this, and shows `rival_names`.
  rival_names: List<Text>,
  place: Int,
  score: Int,
  ended: Moment,
  won_match: Bool,  // It's the last walk of a match that this player won.
}

pub PastWalk is fields.Fields

export query past_walks(user: User, db: State) -> List<PastWalk> {
  access.finished_walks(db, user).map(((id, walk)) => past_walk(db, user, id, walk))
}

fn past_walk(db: State, user: User, id: Text, walk: Walk) -> PastWalk {
  // The score and the place are this player's own.
  spec braid = Braid.after(walk.crossings)
  claim every hand: Hand {
    if db.holds(id, user.id, hand) { result.score == hand.score(braid) }
  }

  claim result.place
    == 1 + walk.players.count(
      player => access.hand(db, user.id, id, player) is some(hand)
        and hand.score(braid) > result.score
    )

  shown = walk.players.map(player => access.hand(db, user.id, id, player))
  hands = shown.map(hand => hand else panic("a finished walk shows every hand"))
  seat = walk.players.find(user.id) else panic("it's one of their own walks")
  standing = scoring.standings(hands, Braid.after(walk.crossings))[seat]
  prove db.holds(id, user.id, hands[seat])
  prove standing.score == hands[seat].score(braid)
  prove standing.place == 1 + hands.count(hand => hand.score(braid) > standing.score)
  var rivals = names.of_players(db, walk)
  _ = rivals.remove(seat)
  PastWalk {
    id,
    title: walk.title,
    number: walk.number,
    length: walk.length,
    rivals: rivals.join(", "),
    rival_names: rivals,
    place: standing.place,
    score: standing.score,
    ended: walk.moved_at,
    won_match: walk.number == walk.length
      and scoreboard.of_match(db, user, id, walk)?.tallies[seat].place == 1,
  }
}
