// When a host may call a walk off.
import tasks
import test_tabs { css, role }
import server/scenarios { TestClient, kill, move_clock, start, wait }
import ../share/braid { over, sample_walk }
import ../share/setup { Pace }
import ./account { joined }
import ./breaks
import ./helpers { Game, deal_as, dealt, gathered, play_out, set_off, shown }
import ./home
import ./lobby
import ./main { play }
import ./squirrel
import ./turns

with scenarios

const refusal = "You can only call a walk off before its first crossing, if you're the only person on it, or once another person's time has been up for 24 hours."

// Makes one crossing, and then as many more as it takes for it to be that player's turn.
fn play_until_turn_of(game: Game, name: Str) {
  game.make([over(0)])
  while game.names[game.crossings().size % game.names.size] != name { game.make([over(0)]) }
}

fn expect_refused(host: TestClient, id: Text) {
  before = shown(host, id)
  expect not before.may_call_off
  why = refusal.replace("a walk", if before.length == 1 { "a walk" } else { "a match" })
  expect host.send(Server.lobby.call_off(id)) fails e and e.message == why
  after = shown(host, id)
  expect after.crossings == before.crossings and after.seats == before.seats
}

fn expect_called_off(host: TestClient, id: Text) {
  expect shown(host, id).may_call_off
  host.send(Server.lobby.call_off(id))
  expect shown(host, id) fails e and e.kind is :not_found
}

test "a walk can be called off after the deal, while no crossing has been made" {
  play(() => {
    game = set_off(["ann", "bo"])
    expect_called_off(game.player("ann"), game.id)
  })
}

test "after a crossing, a walk with a friend is played out, and is in both records" {
  play(() => {
    (game, made) = (set_off(["ann", "bo"]), each(1, 17))
    game.make(sample_walk()[..made])
    expect_refused(game.player("ann"), game.id)
    game.make(sample_walk()[made..])
    for player in game.players {
      expect player.send(Server.home.past_walks()).map(walk => walk.id) == [game.id]
    }
  })
}

test "the host can call a walk off once another person's time has been up for a day" {
  play(() => {
    (pace, time) = each((Pace.brisk, 1m), (Pace.steady, 10m), (Pace.leisurely, 24h))
    (ann, bo) = (joined("ann"), joined("bo"))
    id = ann.send(Server.lobby.start("Up the hill", pace))
    _ = bo.send(Server.lobby.join(shown(ann, id).code))
    play_until_turn_of(dealt([ann, bo], id), "bo")
    move_clock(time + 24h - 1s)
    expect_refused(ann, id)
    move_clock(1s)
    expect bo.send(Server.lobby.call_off(id)) fails e and e.message == "Only the host can do that."
    expect_called_off(ann, id)
  })
}

test "a late crossing or a squirrel ends the host's chance to call a walk off" {
  play(() => {
    game = set_off(["ann", "bo", "cy"][..each(2, 3)])
    play_until_turn_of(game, "bo")
    move_clock(48h)
    if each(true, false) {
      game.make([over(0)])
    } else {
      game.player("ann").send(Server.squirrel.call(game.id, game.crossings().size))
    }

    expect_refused(game.player("ann"), game.id)
  })
}

test "a host can't call a walk off by sitting on their own turn" {
  play(() => {
    game = set_off(["ann", "bo"])
    play_until_turn_of(game, "ann")
    move_clock(168h)
    expect_refused(game.player("ann"), game.id)
  })
}

test "a turn's time, and the day after it, run while the server is down" {
  play(() => {
    game = set_off(["ann", "bo"])
    play_until_turn_of(game, "bo")
    kill()
    wait(24h + 1m)
    start([])
    expect_called_off(game.player("ann"), game.id)
  })
}

test "a host who is alone with computer players can call a walk off until it ends" {
  play(() => {
    (ann, made) = (joined("ann"), each(17, 18))
    id = gathered(ann, [])
    for _ in 0..2 { ann.send(Server.lobby.add_bot(id)) }
    deal_as(ann, id)
    play_out([ann], id, until: made)
    expect shown(ann, id).crossings.size == made
    if made == 17 { return expect_called_off(ann, id) }
    expect ann.send(Server.lobby.call_off(id)) fails e
      and e.message == "This walk is over, so its result stands."
  })
}

test "when an overdue player crosses just as the host calls off, one of them is refused" {
  play(() => {
    game = set_off(["ann", "bo"])
    play_until_turn_of(game, "bo")
    (ann, bo, made) = (game.player("ann"), game.player("bo"), game.crossings().size)
    move_clock(48h)
    simulate(only: [], () => {
      statuses = tasks.map_index(2, i => {
        if i == 0 {
          return ann.post_call(Server.lobby.call_off(game.id)).status()
        }

        bo.post_call(Server.turns.cross(game.id, made, 0, :over)).status()
      })

      if statuses[0] < 300 {
        expect statuses[1] == 404
      } else {
        expect statuses[0] == 403 and game.crossings().size == made + 1
      }
    })
  })
}

test "the host's page has the button until the first crossing, and again after a day"
    with test_tabs {
  play(() => {
    game = set_off(["ann", "bo"])
    (host, guest) = (game.open_as("ann"), game.open_as("bo"))
    expect host.is_visible("Call off") and not guest.is_visible("Call off")
    host.click("Call off")
    play_until_turn_of(game, "bo")
    wait(3s)
    expect host.screen().contains("This page changed before you could answer")
    expect not host.is_visible(role(:button, "Call off"))
    move_clock(24h)
    wait(50s)
    expect not host.is_visible(role(:button, "Call off"))
    wait(15s)
    expect not guest.is_visible("Call off")
    host.click("Call off")
    host.click("Call it off")
    expect host.address() == "/" and host.count(css(".open-walk")) == 0
  })
}

test "a host whose screen hasn't caught up with the first crossing is told why not" with test_tabs {
  play(() => {
    game = set_off(["ann", "bo"])
    host = game.open_as("ann")
    host.click("Call off")
    game.make([over(0)])
    host.click("Call it off")
    expect host.screen().contains(refusal)
    expect host.address() == "/walks/{game.id}" and game.crossings().size == 1
  })
}

test "a match with a friend can't be called off in a break, nor until they're a day overdue" {
  play(() => {
    first = set_off(["ann", "bo"], 3)
    (ann, bo) = (first.player("ann"), first.player("bo"))
    first.make(sample_walk())
    move_clock(168h)
    expect_refused(ann, first.id)

    // It makes no difference which of the match's walks she's looking at.
    second = first.go_on()
    id = each(first.id, second.id)
    expect_refused(ann, id)
    if second.names[0] != "bo" { second.make([over(0)]) }
    move_clock(1m + 24h - 1s)
    expect_refused(ann, id)
    move_clock(1s)
    expect bo.send(Server.lobby.call_off(id)) fails e and e.message == "Only the host can do that."
    expect shown(ann, id).may_call_off and not shown(bo, id).may_call_off
    ann.send(Server.lobby.call_off(id))

    for player in [ann, bo] {
      expect shown(player, second.id) fails e and e.kind is :not_found
      expect player.send(Server.home.past_walks()).map(walk => walk.id) == [first.id]
      expect player.send(Server.home.open_walks()).is_empty()
      expect player.send(Server.breaks.ready(first.id)) fails e and e.kind is :invalid
      expect player.send(Server.breaks.deal_now(first.id)) fails e and e.kind is :invalid
    }
  })
}

test "a match can be called off before its first crossing, which leaves nothing" {
  play(() => {
    game = set_off(["ann", "bo"], 3)
    expect_called_off(game.player("ann"), game.id)
    expect game.player("bo").send(Server.home.open_walks()).is_empty()
  })
}

test "a host who is alone with computer players can call a match off until it ends" {
  play(() => {
    (ann, moment) = (joined("ann"), each("break", "second walk", "end"))
    first = gathered(ann, [], 2)
    ann.send(Server.lobby.add_bot(first))
    deal_as(ann, first)
    play_out([ann], first)
    if moment != "break" { ann.send(Server.breaks.ready(first)) }
    latest = shown(ann, first).next_id else first
    expect (latest == first) == (moment == "break")
    if moment == "end" {
      play_out([ann], latest)
    } else {
      expect shown(ann, latest).may_call_off
      ann.send(Server.lobby.call_off(latest))
    }

    wait(1m)
    expect ann.send(Server.home.open_walks()).is_empty()
    record = ann.send(Server.home.past_walks()).map(walk => walk.id)
    expect record.size == if moment == "end" { 2 } else { 1 }
    for id in record {
      expect not shown(ann, id).may_call_off and not shown(ann, id).is_in_break
      expect ann.send(Server.breaks.ready(id)) fails e and e.kind is :invalid
      expect ann.send(Server.breaks.deal_now(id)) fails e and e.kind is :invalid
      expect ann.send(Server.lobby.call_off(id)) fails e and e.kind is :invalid
    }
  })
}
