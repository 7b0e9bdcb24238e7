import tasks
import server/scenarios { TestClient, kill, move_clock, start, wait }
import ../share/braid { sample_walk, under }
import ./account { joined }
import ./helpers { awaited, deal_as, finished, gathered, play_out, set_off, shown }
import ./home
import ./lobby
import ./main { play }

with scenarios

// Ann hosts Bo and a computer player, and the first of their three walks has just ended.
fn break_with_a_bot() -> (TestClient, TestClient, Text) {
  (ann, bo) = (joined("ann"), joined("bo"))
  loop {
    id = gathered(ann, [bo], 3)
    ann.send(Server.lobby.add_bot(id))
    deal_as(ann, id)

    // A person makes the last crossing, so that the test knows just when that was.
    if not shown(ann, id).seats[2].is_bot {
      play_out([ann, bo], id)
      return (ann, bo, id)
    }

    ann.send(Server.lobby.call_off(id))
  }
}

test "the first turn moves on one seat for each walk, and the last has no break" {
  play(() => {
    var game = set_off(["ann", "bo", "cy"], 4, opener: "bo")
    ann = game.player("ann")
    for i, order in ["bo cy ann", "cy ann bo", "ann bo cy", "bo cy ann"] {
      if i > 0 { game = game.go_on() }
      walk = shown(ann, game.id)
      expect game.names.join(" ") == order and walk.seats[0].is_next
      expect (walk.number, walk.length, walk.is_hosting) == (i + 1, 4, true)
      game.make(sample_walk())
      expect shown(ann, game.id).is_in_break == (i < 3)
    }

    move_clock(1m)
    over = "There are no more walks to deal."
    expect ann.send(Server.breaks.ready(game.id)) fails e and e.message == over
    expect ann.send(Server.breaks.deal_now(game.id)) fails e and e.message == over
  })
}

test "the next walk starts afresh, with its pairs hidden and the last walk's still shown" {
  play(() => {
    first = finished(["ann", "bo", "cy"], 2)
    second = first.go_on()
    walk = shown(first.player("ann"), second.id)
    expect walk.crossings.is_empty() and walk.seconds_left == 60
    expect walk.seats.all(seat => (seat.hand is not none) == seat.is_mine)
    expect shown(first.player("ann"), first.id).seats.all(seat => seat.hand is not none)

    // This would have undone the first walk's last crossing.
    expect sample_walk().last() == under(2)
    second.make([braid.over(2)])
  })
}

test "each walk is dealt from a newly shuffled deck, whichever button deals it" {
  play(() => {
    var game = set_off(["ann", "bo"], 6), seen = Set<Hand>()
    is_hurried = each(false, true)
    for _ in 0..5 {
      game.make(sample_walk())
      move_clock(1m)
      if is_hurried { game.players[0].send(Server.breaks.deal_now(game.id)) }
      game = game.go_on()
      for seat, player in game.players {
        _ = seen.add(shown(player, game.id).seats[seat].hand else never)
      }
    }

    expect seen.size > 6
  })
}

test "nobody joins, leaves or is removed in a break, and the code leads to the latest walk" {
  play(() => {
    (game, ed) = (set_off(["ann", "bo"], 4), joined("ed"))
    (ann, bo, too_late) = (game.player("ann"), game.player("bo"), "This walk has already set off.")
    code = shown(ann, game.id).code
    game.make(sample_walk())
    expect ed.send(Server.lobby.join(code)) fails e and e.message == too_late
    expect bo.send(Server.lobby.leave(game.id)) fails e and e.message == too_late
    guest = shown(ann, game.id).seats.first_where(seat => not seat.is_host) else never
    expect ann.send(Server.lobby.remove(game.id, guest.player)) fails e and e.message == too_late
    second = game.go_on()
    expect ed.send(Server.lobby.join(code)) fails e and e.message == too_late
    expect bo.send(Server.lobby.invitation(code)).walk_id == second.id
    expect bo.send(Server.lobby.join(code)) == second.id
  })
}

test "there's no break to press for during a walk, or after a single one" {
  play(() => {
    (length, made) = each((2, 17), (1, 18))
    game = set_off(["ann", "bo"], length)
    game.make(sample_walk()[..made])
    move_clock(1m)
    expect game.players[0].send(Server.breaks.ready(game.id)) fails e and e.kind is :invalid
    expect game.players[0].send(Server.breaks.deal_now(game.id)) fails e and e.kind is :invalid
    expect awaited(game.players[0], game.id).is_empty()
  })
}

test "a break waits for each person, however often another presses and however long it takes" {
  play(() => {
    (ann, bo, id) = break_with_a_bot()
    expect awaited(bo, id) == ["ann", "bo"]
    for _ in 0..2 { bo.send(Server.breaks.ready(id)) }
    wait(48h)
    expect awaited(ann, id) == ["ann"] and shown(ann, id).next_id is none
    ann.send(Server.breaks.ready(id))
    expect shown(ann, id).next_id is not none
  })
}

test "anyone may deal once a break has lasted a turn's time, which a restart doesn't change" {
  play(() => {
    (ann, bo, id) = break_with_a_bot()
    due = Clock.now() + 1m
    bo.send(Server.breaks.ready(id))
    if each(false, true) {
      kill()
      start([])
    }

    move_clock(due - 1s - Clock.now())
    expect bo.send(Server.breaks.deal_now(id)) fails e
      and e.message == "The break's time isn't up yet."
    expect awaited(bo, id) == ["ann"]
    move_clock(1s)
    bo.send(Server.breaks.deal_now(id))
    expect shown(ann, shown(ann, id).next_id else never).number == 2
  })
}

test "presses that arrive at once deal one walk" {
  play(() => {
    (ann, bo, id) = break_with_a_bot()
    bo.send(Server.breaks.ready(id))
    move_clock(1m)
    simulate(only: [], () => {
      _ = tasks.map_index(3, i => {
        if i == 0 { ann.send(Server.breaks.ready(id)) } else { bo.send(Server.breaks.deal_now(id)) }
        i
      })

      expect ann.send(Server.home.open_walks()).map(walk => some(walk.id))
        == [shown(ann, id).next_id]
    })
  })
}

test "a press that only arrives in the next break changes nothing" {
  play(() => {
    (ann, bo, id) = break_with_a_bot()
    move_clock(1m)
    bo.send(Server.breaks.deal_now(id))
    second = shown(bo, id).next_id else never
    play_out([ann, bo], second)
    bo.send(Server.breaks.ready(second))
    move_clock(1m)
    before = (shown(ann, id), shown(ann, second))
    ann.send(Server.breaks.ready(id))
    ann.send(Server.breaks.deal_now(id))
    expect (shown(ann, id), shown(ann, second)) == before and awaited(ann, second) == ["ann"]
  })
}

test "the next walk is dealt whole or not at all, even if the server crashes or its disk fails" {
  set_time_limit(2m)
  play(() => {
    game = finished(["ann", "bo"], 3)
    game.players[0].send(Server.breaks.ready(game.id))
    _ = simulate(() => game.players[1].post_call(Server.breaks.ready(game.id)))
    game.players[1].send(Server.breaks.ready(game.id))
    expect game.players[0].send(Server.home.open_walks()).map(walk => walk.id) == [game.next().id]
    expect shown(game.players[1], game.next().id).seats[0].hand is not none
  })
}
