import server/scenarios { move_clock }
import ../share/braid { sample_walk }
import ./account { joined }
import ./breaks
import ./helpers { dealt, finished, gathered, set_off, shown }
import ./home
import ./lobby
import ./main { play }
import ./rematch

with scenarios

test "nobody is on more than thirty unfinished walks" {
  play(() => {
    (ann, bo) = (joined("ann"), joined("bo"))
    ids = List.filled_by(30, _ => gathered(ann, []))
    joining = Server.lobby.join(shown(bo, gathered(bo, [])).code)
    expect gathered(ann, []) fails e and e.message.contains("You're on 30 walks already.")
    expect ann.send(joining) fails e and e.message.contains("You're on 30 walks already.")
    ann.send(Server.lobby.call_off(ids[0]))
    _ = ann.send(joining)
  })
}

test "a finished walk doesn't count toward the thirty, but going round again does" {
  play(() => {
    game = finished(["ann", "bo", "cy"])
    for _ in 0..30 { _ = gathered(game.player("bo"), []) }
    if each(false, true) { _ = game.walk_again("cy") }
    expect game.walk_again("bo") fails e and e.message.contains("You're on 30 walks already.")
  })
}

test "a match is one of the thirty until its last walk ends, and is never stopped by that" {
  play(() => {
    (game, cy) = (set_off(["ann", "bo"], 2), joined("cy"))
    (bo, too_many) = (game.player("bo"), "You're on 30 walks already.")
    for _ in 0..29 { _ = gathered(bo, []) }
    joining = Server.lobby.join(shown(cy, gathered(cy, [])).code)
    game.make(sample_walk())
    expect bo.send(joining) fails e and e.message.contains(too_many)
    expect bo.send(Server.home.open_walks()).size == 30
    if each(false, true) { game.player("ann").send(Server.breaks.ready(game.id)) }
    bo.send(Server.breaks.ready(game.id))
    second = game.go_on()
    expect bo.send(joining) fails e and e.message.contains(too_many)
    second.make(sample_walk())
    _ = bo.send(joining)
  })
}

test "nobody hosts another walk after finishing 500 in a day" {
  set_time_limit(5m)
  play(() => {
    (ann, bo) = (joined("ann"), joined("bo"))
    var last_id = ""
    for _ in 0..500 {
      last_id = gathered(ann, [bo])
      dealt([ann, bo], last_id).make(sample_walk())
    }

    move_clock(23h)
    too_many = "You've finished 500 walks in a day. The dogs need a rest before you host another."
    expect gathered(ann, []) fails e and e.message == too_many
    expect bo.send(Server.rematch.walk_again(last_id)) fails e and e.message == too_many

    // Other people can still host, and these two can still be their guests.
    _ = gathered(joined("cy"), [ann, bo])
    move_clock(1h)
    _ = gathered(ann, [])
    _ = bo.send(Server.rematch.walk_again(last_id))
  })
}

test "each walk of a match is one of the 500, which never stops its next walk" {
  set_time_limit(5m)
  play(() => {
    var game = set_off(["ann", "bo"], 6)
    (ann, bo) = (game.player("ann"), game.player("bo"))

    // That's 83 whole matches, and two walks of another.
    for finished in 1..=500 {
      game.make(sample_walk())
      if finished == 499 { _ = gathered(ann, []) }
      if finished == 500 { break }
      game = if finished % 6 == 0 { dealt([ann, bo], gathered(ann, [bo], 6)) } else { game.go_on() }
    }

    for player in [ann, bo] {
      expect gathered(player, []) fails e and e.message.contains("You've finished 500 walks")
    }

    third = game.go_on()
    third.make(sample_walk())
    move_clock(1m)
    bo.send(Server.breaks.deal_now(third.id))
    expect shown(ann, third.next().id).number == 4
  })
}
