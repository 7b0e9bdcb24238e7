import tasks
import server/scenarios { kill, start }
import ../share/braid { over, under }
import ./account { joined }
import ./helpers { gathered, set_off, shown }
import ./lobby
import ./main { play }

with scenarios

test "players take turns in order, and nobody else takes one" {
  play(() => {
    game = set_off(["ann", "bo", "cy"])
    for made, seat in [0, 1, 2, 0] {
      call = Server.turns.cross(game.id, made, 2, :over)
      for other, player in game.players {
        if other != seat {
          expect player.send(call) fails e and e.message == "It isn't your turn."
        }
      }

      game.players[seat].send(call)
    }

    expect joined("mal").send(Server.turns.cross(game.id, 4, 2, :over)) fails e
      and e.kind is :not_found
    expect game.crossings() == List.filled(4, over(2))
  })
}

test "nobody crosses before the deal" {
  play(() => {
    ann = joined("ann")
    expect ann.send(Server.turns.cross(gathered(ann, []), 0, 0, :over)) fails e
      and e.message == "The pairs haven't been dealt yet."
  })
}

test "undoing the last crossing is refused, and so is a gap that isn't there" {
  play(() => {
    game = set_off(["ann", "bo"])
    game.make([over(1)])
    expect game.make([under(1)]) fails e and e.message.contains("would undo the last crossing")
    body = "\{\"id\":\"{game.id}\",\"seen\":1,\"gap\":5,\"way\":\"over\"}"
    expect game.players[1].post("/_calls/turns/cross", body).status() == 400
    game.make([over(1), over(4), under(1)])
    expect game.crossings() == [over(1), over(1), over(4), under(1)]
  })
}

test "the eighteenth crossing ends the walk, and only then are all the pairs shown" {
  play(() => {
    game = set_off(["ann", "bo", "cy", "di"])
    game.make(List.filled(17, over(0)))
    for player in game.players {
      expect shown(player, game.id).seats.all(seat => (seat.hand is not none) == seat.is_mine)
    }

    own_hands = List.filled_by(4, seat => shown(game.players[seat], game.id).seats[seat].hand)
    game.make([over(0)])
    for player in game.players {
      expect shown(player, game.id).seats.map(seat => seat.hand) == own_hands
    }

    expect game.make([over(0)]) fails e and e.message == "This walk is over."
    host = game.player("ann")
    expect host.send(Server.lobby.call_off(game.id)) fails e and e.message.contains("is over")
    expect shown(joined("mal"), game.id) fails e and e.kind is :not_found
  })
}

test "a crossing that arrives a round late isn't made" {
  play(() => {
    game = set_off(["ann", "bo"])
    game.make([over(0), over(1)])
    expect game.players[0].send(Server.turns.cross(game.id, 0, 3, :over)) fails e
      and e.message.contains("The dogs have moved since you looked")
  })
}

test "when a player sends five crossings at once, one is made" {
  play(() => {
    game = set_off(["ann", "bo"])
    simulate(only: [], () => {
      replies = tasks.map_index(
        5,
        gap => game.players[0].post_call(Server.turns.cross(game.id, 0, gap, :over)),
      )
      expect replies.count(reply => reply.status() == 200) == 1
      expect game.crossings()
        == [over(replies.find_where(reply => reply.status() == 200) else never)]
    })
  })
}

test "a crossing is made once, even if the server crashes or its disk fails" {
  play(() => {
    game = set_off(["ann", "bo"])
    same_call = game.players[0].with_header("idempotency-key", "first-turn")
    _ = simulate(() => same_call.post_call(Server.turns.cross(game.id, 0, 3, :under)))
    same_call.send(Server.turns.cross(game.id, 0, 3, :under))
    expect game.crossings() == [under(3)]
  })
}

test "a restart keeps the braid, the pairs and whose turn it is" {
  play(() => {
    game = set_off(["ann", "bo"])
    game.make([over(0), under(2), over(1)])
    before = shown(game.players[1], game.id)
    kill()
    start([])
    expect shown(game.players[1], game.id) == before
    game.make([over(4)])
  })
}
