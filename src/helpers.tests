// What the scenes share, to gather people and play walks. score_helpers.tests has those for scores.
// As in Stet's guide, `play` is in main.tests, and the helpers for signing in are in account.tests.
import calls { Seen }
import test_tabs { BrowserTab }
import server/scenarios { TestClient, wait }
import ../share/braid { Crossing, sample_walk }
import ../share/setup { Length }
import ./account { joined }
import ./breaks
import ./dealing
import ./lobby
import ./rematch
import ./turns
import ./walks { ShownWalk }

// Signs up a person for each name, which needn't be different or fit in an email address.
pub fn people(own_names: [Str]) -> List<TestClient> {
  List.filled_by(own_names.size, i => joined("person{i}", shown_as: own_names[i]))
}

pub fn shown(player: TestClient, id: Text) -> ShownWalk { player.send(Server.walks.show(id)) }

// Who hasn't pressed "Ready".
pub fn awaited(player: TestClient, id: Text) -> List<Text> {
  shown(player, id).seats.filter(seat => seat.is_awaited).map(seat => seat.name).sorted()
}

// Starts a walk, has the guests join it, and returns its id.
pub fn gathered(host: TestClient, guests: [TestClient], length: Length = 1) -> Text {
  id = host.send(Server.lobby.start("Round the pond", :brisk, length))
  for guest in guests { _ = guest.send(Server.lobby.join(shown(host, id).code)) }
  id
}

// Deals to whoever is in the lobby now.
pub fn deal_as(host: TestClient, id: Text) {
  players = shown(host, id).seats.map(seat => seat.player)
  host.send(Server.dealing.deal(id, Seen.of(players)))
}

// Makes a crossing that's allowed whatever the last one was.
pub fn cross_anyhow(player: TestClient, id: Text) {
  made = shown(player, id).crossings
  player.send(Server.turns.cross(id, made.size, 0, made.last()?.way else :over))
}

// Plays a walk that may have computer players, and stops the moment that it has `until` crossings.
pub fn play_out(players: [TestClient], id: Text, until: Int = 18) {
  while shown(players[0], id).crossings.size < until {
    if players.first_where(it => has_turn(it, id)) is some(next) {
      cross_anyhow(next, id)
    } else {
      wait(2s)
    }
  }
}

fn has_turn(player: TestClient, id: Text) -> Bool {
  shown(player, id).seats.any(seat => seat.is_mine and seat.is_next)
}

// A walk that has been dealt to people alone. `players` and `names` are in the order of their
// turns.
pub data Game { id: Text, players: List<TestClient>, names: List<Text> }

// Deals a walk that `clients` have joined in that order.
pub fn dealt(clients: [TestClient], id: Text) -> Game {
  arrivals = shown(clients[0], id).seats.map(seat => seat.name)
  deal_as(clients[0], id)
  names = shown(clients[0], id).seats.map(seat => seat.name)
  Game { id, players: names.map(name => clients[arrivals.find(name) else never]), names }
}

// Signs these people up, and deals them a walk or a match's first. The first of them is the host.
// If there's an `opener`, the host calls off and starts again until that player is drawn to go
// first.
pub fn set_off(names: [Str], length: Length = 1, opener: Str? = none) -> Game {
  clients = names.map(name => joined(name))
  loop {
    game = dealt(clients, gathered(clients[0], clients[1..], length))
    if opener is none or opener == game.names[0] { return game }
    clients[0].send(Server.lobby.call_off(game.id))
  }
}

// The same, after the sample walk has been played. A match is then in its first break.
pub fn finished(names: [Str], length: Length = 1) -> Game {
  game = set_off(names, length)
  game.make(sample_walk())
  game
}

pub fn Game.player(self, name: Str) -> TestClient { @players[@names.find(name) else never] }

pub fn Game.crossings(self) -> List<Crossing> { shown(@players[0], @id).crossings }

// Has whoever's turn it is make each of these crossings.
pub fn Game.make(self, crossings: [Crossing]) {
  made = @crossings().size
  for i, crossing in crossings {
    @players[(made + i) % @players.size].send(
      Server.turns.cross(@id, made + i, crossing.gap, crossing.way)
    )
  }
}

// The walk that has been dealt after this one.
pub fn Game.next(self) -> Game {
  id = shown(@players[0], @id).next_id else panic("the next walk hasn't been dealt")
  names = shown(@players[0], id).seats.map(seat => seat.name)
  Game { id, players: names.map(name => @player(name)), names }
}

// Has everyone press "Ready", and returns the next walk.
pub fn Game.go_on(self) -> Game {
  for player in @players { player.send(Server.breaks.ready(@id)) }
  @next()
}

// Returns the id of the rematch that this takes them to.
pub fn Game.walk_again(self, name: Str) -> Text {
  @player(name).send(Server.rematch.walk_again(@id))
}

pub fn Game.open_as(self, name: Str) -> BrowserTab { @player(name).open_tab("/walks/{@id}") }
