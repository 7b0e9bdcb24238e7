// Drawn steps through a match, compared with a plain model of the rules in NOTES.md.
import server/scenarios { TestClient, move_clock }
import ../share/braid { sample_walk }
import ./breaks
import ./helpers { Game, awaited, set_off, shown }
import ./home
import ./lobby
import ./main { play }
import ./score_helpers { sample_scores }

with scenarios

// Ann is the host.
type Person = ann | bo | cy

// A press is for the latest walk, unless it's late. Then it's for the one before.
type Step =
  | finish_walk
  | ready(Person, Bool)
  | others_get_ready(Person)
  | deal_now(Person, Bool)
  | call_off(Bool)
  | wait_40_seconds
  | wait_two_days

data Model {
  length: Int,
  games: List<Game>,
  finished: Int = 0,
  ready: List<Text> = [],
  waited: Duration = 0s,  // since the last deal or crossing
  totals: Map<Text, Int> = Map(),
  is_called_off: Bool = false,
}

fn Model.latest(self) -> Game { @games.last() else never }

fn Model.id(self, is_late: Bool) -> Text {
  @games[if is_late { max(0, @games.size - 2) } else { @games.size - 1 }].id
}

fn Model.is_over(self) -> Bool { @is_called_off or @finished == @length }

fn Model.is_in_break(self) -> Bool { not @is_over() and @finished == @games.size }

fn Model.go_on(edit self) {
  @games.push(@latest().next())
  @ready = []
  @waited = 0s
}

fn Model.press_ready(edit self, name: Text, is_late: Bool) {
  id = @id(is_late)
  is_taken = @latest().player(name).post_call(Server.breaks.ready(id)).status() < 300
  is_for_latest = id == @latest().id
  expect is_taken == if is_for_latest { @is_in_break() } else { not @is_over() }
  if is_taken and is_for_latest and not @ready.has(name) { @ready.push(name) }
  if @ready.size == 3 { @go_on() }
}

fn Model.take_step(edit self, step: Step) {
  game = copy @latest()
  match step {
    :finish_walk => {
      if @finished == @games.size { return }
      game.make(sample_walk())
      for seat, score in sample_scores(game) { @totals.get_or_insert(game.names[seat], 0) += score }
      @finished += 1
      @waited = 0s
    }
    :ready(person, is_late) => @press_ready(person.name, is_late)
    :others_get_ready(person) => {
      for other in Person.all {
        if other != person { @press_ready(other.name, false) }
      }
    }
    :deal_now(person, is_late) => {
      id = @id(is_late)
      is_taken = game.player(person.name).post_call(Server.breaks.deal_now(id)).status() < 300
      expect is_taken
        == if id == game.id { @is_in_break() and @waited >= 1m } else { not @is_over() }
      if is_taken and id == game.id { @go_on() }
    }
    :call_off(is_late) => {
      // Calling off before the first crossing would leave nothing to look at.
      if @finished == 0 { return }
      is_taken = game.player("ann").post_call(Server.lobby.call_off(@id(is_late))).status() < 300
      expect is_taken == (@finished < @games.size and game.names[0] != "ann" and @waited > 24h + 1m)
      if is_taken {
        _ = @games.pop()
        @is_called_off = true
      }
    }
    :wait_40_seconds => @pass(40s)
    :wait_two_days => @pass(48h)
  }
}

fn Model.pass(edit self, time: Duration) {
  move_clock(time)
  @waited += time
}

fn Model.expect_shown_to(self, player: TestClient) {
  open_ids = player.send(Server.home.open_walks()).map(walk => walk.id)
  expect open_ids == if @is_over() { [] } else { [@latest().id] }
  expect awaited(player, @latest().id)
    == @latest().names.sorted().filter(name => @is_in_break() and not @ready.has(name))
  for i, game in @games {
    walk = shown(player, game.id)
    board = walk.scoreboard else never
    expect walk.number == i + 1 and board.walk_ids == @games.map(it => it.id)
    expect board.tallies.map(it => it.total) == game.names.map(name => @totals.get(name) else 0)
    expect walk.may_walk_again == (@is_over() and i == @games.size - 1)
  }
}

test "a match goes as the model says, whatever is pressed" (steps: [Step; 40]) {
  set_time_limit(2m)
  play(() => {
    first = set_off(["ann", "bo", "cy"], 3)
    var model = Model { length: 3, games: [first] }
    for i, step in steps {
      // A session would end after a month.
      if step is :wait_two_days and steps[..i].count(it => it is :wait_two_days) >= 10 { continue }
      model.take_step(step)
      model.expect_shown_to(first.players[i % 3])
    }
  })
}
