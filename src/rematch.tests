import tasks
import test_tabs { css }
import server/scenarios { TestClient, kill, move_clock, start, wait }
import ../share/braid { sample_walk }
import ./account { joined }
import ./helpers { Game, deal_as, dealt, finished, set_off, shown }
import ./home
import ./main { play }

with scenarios

test "one player goes round again, and another follows" with test_tabs {
  play(() => {
    game = finished(["ann", "bo", "cy"])
    (first, second) = (game.open_as("bo"), game.open_as("cy"))
    first.click("Walk again")
    wait(3s)
    second.click("Join bo's next walk")
    expect second.address() == first.address() and second.is_visible("Brisk: a minute a turn")
    expect second.texts(css(".guest")) == ["bo", "cy (you)"]
  })
}

test "players who all ask at once end up on the same walk" {
  play(() => {
    game = finished(["ann", "bo", "cy"])
    simulate(only: [], () => {
      ids = tasks.map_index(3, seat => game.walk_again(game.names[seat]))
      expect Set.of(ids).size == 1 and shown(game.player("bo"), ids[0]).seats.size == 3
    })
  })
}

test "a removed player who asks several times at once gets one walk" {
  play(() => {
    game = finished(["ann", "bo", "cy"])
    (host, id, _) = (game.player("bo"), game.walk_again("bo"), game.walk_again("cy"))
    host.send(Server.lobby.remove(id, shown(host, id).seats[1].player))
    simulate(only: [], () => {
      ids = tasks.map_index(3, _ => game.walk_again("cy"))
      expect game.player("cy").send(Server.home.open_walks()).map(walk => walk.id) == [ids[0]]
      expect Set.of(ids).size == 1
    })
  })
}

test "a player is still taken to their rematch once it has ended, and after a restart" {
  play(() => {
    game = finished(["ann", "bo", "cy"])
    (id, _) = (game.walk_again("bo"), game.walk_again("cy"))
    dealt([game.player("bo"), game.player("cy")], id).make(sample_walk())
    expect game.walk_again("ann") != id
    kill()
    start([])
    expect game.walk_again("bo") == id and game.walk_again("cy") == id
  })
}

test "whoever was removed from the rematch, or missed it, starts another" {
  play(() => {
    game = finished(["ann", "bo", "cy"])
    (id, _) = (game.walk_again("bo"), game.walk_again("cy"))
    if each(true, false) {
      deal_as(game.player("bo"), id)
    } else {
      _ = game.walk_again("ann")
      game.player("bo").send(Server.lobby.remove(id, shown(game.player("bo"), id).seats[2].player))
    }

    expect game.walk_again("ann") != id
  })
}

test "only its players go round again, and only after the end" {
  play(() => {
    game = set_off(["ann", "bo"])
    expect game.walk_again("bo") fails e and e.message == "Finish this walk first."
    game.make(sample_walk())
    expect joined("mal").send(Server.rematch.walk_again(game.id)) fails e and e.kind is :not_found
  })
}

test "the rematch has the same name and pace, and is offered until it's full" {
  play(() => {
    (ann, bo) = (joined("ann"), joined("bo"))
    id = ann.send(Server.lobby.start("Up the hill", :leisurely))
    _ = bo.send(Server.lobby.join(shown(ann, id).code))
    dealt([ann, bo], id).make(sample_walk())
    rematch = shown(bo, bo.send(Server.rematch.walk_again(id)))
    expect rematch.title == "Up the hill" and rematch.pace == :leisurely and rematch.is_hosting
    for _ in 0..5 {
      expect shown(ann, id).rematch_host == "bo"
      bo.send(Server.lobby.add_bot(rematch.id))
    }

    expect shown(ann, id).rematch_host is none
    expect ann.send(Server.rematch.walk_again(id)) != rematch.id
  })
}

test "removing someone from the rematch doesn't take the offer from the others" {
  play(() => {
    game = finished(["ann", "bo", "cy"])
    (host, id, _) = (game.player("bo"), game.walk_again("bo"), game.walk_again("cy"))
    host.send(Server.lobby.add_bot(id))
    for seat in shown(host, id).seats[1..] {
      host.send(Server.lobby.remove(id, seat.player))
      expect shown(game.player("cy"), game.id).rematch_host is none
      expect shown(game.player("ann"), game.id).rematch_host == "bo"
    }

    expect game.walk_again("ann") == id

    // The removal was only from that walk.
    host.send(Server.lobby.call_off(id))
    expect game.walk_again("ann") == game.walk_again("cy")
  })
}

test "someone who was removed from the rematch can't take its place in the offer" {
  play(() => {
    game = finished(["ann", "bo", "cy"])
    (host, id, _) = (game.player("bo"), game.walk_again("bo"), game.walk_again("cy"))
    host.send(Server.lobby.remove(id, shown(host, id).seats[1].player))
    own = game.walk_again("cy")
    if each(false, true) { game.player("cy").send(Server.lobby.call_off(own)) }
    expect shown(game.player("ann"), game.id).rematch_host == "bo"
    expect game.walk_again("ann") == id
  })
}

test "going round again takes each player to the rematch that they're already on" {
  play(() => {
    game = finished(["ann", "bo", "cy"])
    (ann, bo) = (game.player("ann"), game.player("bo"))
    (anns, _) = (game.walk_again("ann"), game.walk_again("bo"))
    remove_last(ann, anns, 1)
    bos = game.walk_again("bo")
    expect bos != anns and game.walk_again("bo") == bos
    expect game.walk_again("cy") == anns and game.walk_again("ann") == anns

    deal_as(ann, anns)
    expect game.walk_again("bo") == bos
    expect game.walk_again("ann") == anns and game.walk_again("cy") == anns
    expect shown(bo, bos).seats.size == 1

    bo.send(Server.lobby.call_off(bos))
    newest = game.walk_again("bo")
    expect newest != bos and newest != anns
    expect game.walk_again("ann") == anns and game.walk_again("cy") == anns
    expect shown(bo, newest).seats.size == 1
  })
}

// Whose rematch Ann, Bo and Cy are each offered, or "" if it's none.
fn offers(game: Game) -> List<Text> {
  ["ann", "bo", "cy"].map(name => shown(game.player(name), game.id).rematch_host else "")
}

fn fill(host: TestClient, id: Text) {
  for _ in 0..5 { host.send(Server.lobby.add_bot(id)) }
}

fn remove_last(host: TestClient, id: Text, count: Int) {
  for seat in shown(host, id).seats.reversed()[..count] {
    host.send(Server.lobby.remove(id, seat.player))
  }
}

test "a rematch that was full is offered again once it has room" with test_tabs {
  play(() => {
    game = finished(["ann", "bo", "cy"])
    (ann, anns) = (game.player("ann"), game.walk_again("ann"))
    fill(ann, anns)
    game.player("bo").send(Server.lobby.call_off(game.walk_again("bo")))
    tabs = ["bo", "cy"].map(name => game.open_as(name))
    expect tabs.all(tab => tab.is_visible("Walk again"))
    remove_last(ann, anns, 2)
    wait(3s)
    for tab in tabs {
      tab.click("Join ann's next walk")
      expect tab.address() == "/walks/{anns}"
    }
  })
}

test "the earliest rematch with room is offered to whoever isn't on one" {
  play(() => {
    game = finished(["ann", "bo", "cy"])
    (ann, anns) = (game.player("ann"), game.walk_again("ann"))
    fill(ann, anns)
    bos = game.walk_again("bo")
    expect offers(game) == ["ann", "bo", "bo"]
    remove_last(ann, anns, 2)
    expect offers(game) == ["ann", "bo", "ann"] and game.walk_again("bo") == bos
    ann.send(Server.lobby.call_off(anns))
    expect offers(game) == ["bo", "bo", "bo"]
  })
}

test "a removal from a rematch outlasts its being full, and a restart" {
  play(() => {
    game = finished(["ann", "bo", "cy"])
    (ann, anns, _) = (game.player("ann"), game.walk_again("ann"), game.walk_again("cy"))
    remove_last(ann, anns, 1)
    fill(ann, anns)
    game.player("bo").send(Server.lobby.call_off(game.walk_again("bo")))
    remove_last(ann, anns, 2)
    kill()
    start([])
    expect offers(game) == ["ann", "ann", ""]
    cys = shown(game.player("cy"), game.walk_again("cy"))
    expect cys.is_hosting and cys.seats.size == 1
    expect offers(game) == ["ann", "ann", "cy"]
  })
}

fn expect_no_going_again(game: Game) {
  expect not shown(game.player("ann"), game.id).may_walk_again
  expect game.walk_again("ann") fails e
    and e.message.contains("once the match is over, from its last walk")
}

test "a match goes round again from its last walk, and takes its players to their latest one"
    with test_tabs {
  play(() => {
    first = set_off(["ann", "bo"], 2)
    (ann, bo) = (first.player("ann"), first.player("bo"))
    first.make(sample_walk())
    expect_no_going_again(first)
    expect not first.open_as(first.names[0]).is_visible("Walk again")
    second = first.go_on()
    second.make(sample_walk())
    expect_no_going_again(first)

    bos = bo.open_tab("/walks/{second.id}")
    bos.click("Walk again")
    expect bos.is_visible("A match of 2 walks") and bos.is_visible("Deal and set off")
    ann.open_tab("/walks/{second.id}").click("Join bo's next walk")
    again_first = dealt([bo, ann], second.walk_again("ann"))
    expect bos.address() == "/walks/{again_first.id}" and shown(bo, again_first.id).number == 1
    again_first.make(sample_walk())
    again_second = again_first.go_on()
    for seat, player in second.players {
      expect shown(player, second.id).rematch_host == "bo"
      expect second.walk_again(second.names[seat]) == again_second.id
      expect player.send(Server.home.open_walks()).map(walk => walk.id) == [again_second.id]
    }
  })
}

test "a match that was called off goes round again from its last finished walk" {
  play(() => {
    first = finished(["ann", "bo"], 4)
    second = first.go_on()
    second.make(sample_walk())
    third = second.go_on()
    if third.names[0] != "bo" { third.make(sample_walk()[..1]) }
    move_clock(48h)
    third.player("ann").send(Server.lobby.call_off(third.id))
    expect_no_going_again(first)
    expect shown(second.players[0], second.id).may_walk_again
    rematch = shown(second.player("bo"), second.walk_again("bo"))
    expect (rematch.number, rematch.length, rematch.stage) == (1, 4, :gathering)
  })
}
