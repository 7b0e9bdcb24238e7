// What the scenes share, to gather people and play walks. score_helpers.tests has those for scores.
// As in Stet's guide, `play` is in main.tests, and the helpers for signing in are in account.tests.
import calls { Seen }
import test_tabs { BrowserTab }
import server/scenarios { TestClient, wait }
import ../share/braid { Crossing }
import ../share/setup { Length }
import ./account { joined }
import ./breaks
import ./dealing
import ./lobby
import ./turns
import ./walks { ShownWalk }

// Signs up a person for each name, which needn't be different or fit in an email address.
pub fn people(own_names: [Str]) -> List<TestClient> {
  List.filled_by(own_names.size, i => joined("person{i}", shown_as: own_names[i]))
}

pub fn shown(player: TestClient, id: Text) -> ShownWalk { player.send(Server.walks.show(id)) }

// Who hasn't pressed "Ready".
pub fn awaited(player: TestClient, id: Text) -> List<Text> {
  shown(player, id).seats.filter(seat => seat.is_awaited).map(seat => seat.name).sorted()
}

// Starts a walk, has the guests join it, and returns its id.
pub fn gathered(host: TestClient, guests: [TestClient], length: Length = 1) -> Text {
  id = host.send(Server.lobby.start("Round the pond", :brisk, length))
  for guest in guests { _ = guest.send(Server.lobby.join(shown(host, id).code)) }
  id
}

// Deals to whoever is in the lobby now.
pub fn deal_as(host: TestClient, id: Text) {
  players = shown(host, id).seats.map(seat => seat.player)
  host.send(Server.dealing.deal(id, Seen.of(players)))
}

// Plays a walk to its end, with any computer players, and stops the moment that it's over.
pub fn play_out(people: [TestClient], id: Text) {
  while shown(people[0], id).stage == :walking {
    walk = shown(people[0], id)
    if people.first_where(it => has_turn(it, id)) is some(next) {
      next.send(
        Server.turns.cross(id, walk.crossings.size, 0, walk.crossings.last()?.way else :over)
      )
    } else {
      wait(2s)
    }
  }
}

fn has_turn(player: TestClient, id: Text) -> Bool {
  shown(player, id).seats.any(seat => seat.is_mine and seat.is_next)
}

// A walk that has been dealt. `players` and `names` are in the order of their turns.
pub data Game { id: Text, players: List<TestClient>, names: List<Text> }

// The first of `names` is the host.
pub fn set_off(names: [Str]) -> Game {
  clients = names.map(name => joined(name))
  dealt(clients, gathered(clients[0], clients[1..]))
}

// The first walk of a match, which the first of `names` hosts.
pub fn match_of(length: Length, names: [Str]) -> Game {
  clients = names.map(name => joined(name))
  dealt(clients, gathered(clients[0], clients[1..], length))
}

// Deals a walk that `clients` have joined in that order.
pub fn dealt(clients: [TestClient], id: Text) -> Game {
  arrivals = shown(clients[0], id).seats.map(seat => seat.name)
  deal_as(clients[0], id)
  names = shown(clients[0], id).seats.map(seat => seat.name)
  Game { id, players: names.map(name => clients[arrivals.find(name) else never]), names }
}

pub fn Game.player(self, name: Str) -> TestClient { @players[@names.find(name) else never] }

pub fn Game.crossings(self) -> List<Crossing> { shown(@players[0], @id).crossings }

// Has whoever's turn it is make each of these crossings.
pub fn Game.make(self, crossings: [Crossing]) {
  made = @crossings().size
  for i, crossing in crossings {
    @players[(made + i) % @players.size].send(
      Server.turns.cross(@id, made + i, crossing.gap, crossing.way)
    )
  }
}

// The walk that has been dealt after this one.
pub fn Game.next(self) -> Game {
  id = shown(@players[0], @id).next_id else panic("the next walk hasn't been dealt")
  names = shown(@players[0], id).seats.map(seat => seat.name)
  Game { id, players: names.map(name => @player(name)), names }
}

// Has everyone press "Ready", and returns the next walk.
pub fn Game.go_on(self) -> Game {
  for player in @players { player.send(Server.breaks.ready(@id)) }
  @next()
}

pub fn open_as(game: Game, seat: Int) -> BrowserTab {
  game.players[seat].open_tab("/walks/{game.id}")
}

pub fn open_for(game: Game, name: Str) -> BrowserTab {
  game.player(name).open_tab("/walks/{game.id}")
}
