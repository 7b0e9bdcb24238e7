import calls { Seen }
import server/access_test { Customer }
import server/scenarios { TestClient, anonymous }
import server/two_worlds
import ../share/braid { sample_walk }
import ./account { joined, mailed_code }
import ./breaks
import ./dealing
import ./helpers { dealt, gathered, set_off, shown }
import ./lobby
import ./main { play }
import ./rematch
import ./reset
import ./squirrel
import ./turns
import ./walks

// This fails if a user can see or change what's another's. It finds each export by itself.
test "each route keeps users apart" with scenarios {
  set_time_limit(5m)
  access_test.run(play, set_up_users, [
    :shared("/_calls/account/join"),
    :shared("/_calls/reset/*"),
    // A code works for whoever has it.
    :shared_input("/_calls/lobby/invitation /_calls/lobby/join", "code"),
  ])
}

// This plays a scene twice, and fails if any route sends an outsider something different.
test "a stranger can't tell what has happened on a walk" with scenarios {
  set_time_limit(5m)
  two_worlds.run(play, worlds => {
    (game, stranger) = (set_off(["ann", "bo"]), joined("mal"))
    _ = worlds.secretly(owner: game.players[0], outsiders: [stranger, anonymous()], () => {
      game.players[0].post_call(Server.turns.cross(game.id, 0, 2, :over))
    })

    // The test can't make up the mailed code that this route needs.
    for i, outsider in [stranger, anonymous()] {
      (_, since) = (joined("forgetful{i}"), scenarios.checkpoint())
      outsider.send(Server.reset.send_link("forgetful{i}@example.com"))
      outsider.send(Server.reset.set_password(mailed_code("forgetful{i}", since), "a-new-password"))
    }
  })
}

// What `client` is told by each call that takes a walk's id.
fn refusals(client: TestClient, id: Text) -> List<(Int, Text)> {
  replies = [
    client.post_call(Server.walks.show(id)),
    client.post_call(Server.lobby.add_bot(id)),
    client.post_call(Server.lobby.leave(id)),
    client.post_call(Server.lobby.remove(id, "gizmo")),
    client.post_call(Server.lobby.call_off(id)),
    client.post_call(Server.dealing.deal(id, Seen.of(List<Text>()))),
    client.post_call(Server.turns.cross(id, 0, 0, :over)),
    client.post_call(Server.squirrel.call(id, 0)),
    client.post_call(Server.rematch.walk_again(id)),
    client.post_call(Server.breaks.ready(id)),
    client.post_call(Server.breaks.deal_now(id)),
  ]

  replies.map(reply => (Int(reply.status()), Text(reply.body)))
}

test "a stranger is refused just as if the walk didn't exist, at every stage" with scenarios {
  play(() => {
    (ann, bo, stranger) = (joined("ann"), joined("bo"), joined("mal"))
    ids = List.filled_by(4, _ => gathered(ann, [bo]))
    ann.send(Server.lobby.call_off(ids[0]))
    _ = dealt([ann, bo], ids[2])
    dealt([ann, bo], ids[3]).make(sample_walk())
    match_ids = List.filled_by(2, _ => gathered(ann, [bo], 2))
    matches = match_ids.map(id => dealt([ann, bo], id))
    for game in matches { game.make(sample_walk()) }
    second = matches[1].go_on()
    scenarios.move_clock(1m)

    missing = refusals(stranger, "no-such-walk")
    expect missing.all(((status, _)) => status == 404)
    for id in ids + match_ids + [second.id] { expect refusals(stranger, id) == missing }
  })
}

// This is called for each of two users, on one server. Each gets a walk at every stage.
fn set_up_users(name: Str) -> Customer {
  (user, guest, signed_out) = (joined(name), joined("guest-{name}"), joined("old-{name}"))
  expect signed_out.post("/_calls/sign_out", "").status() == 204
  ids = ["pond", "hill", "beach", "wood"].map(
    place => user.send(Server.lobby.start("{name}'s {place}"))
  )
  for id in ids { _ = guest.send(Server.lobby.join(shown(user, id).code)) }
  user.send(Server.lobby.remove(ids[0], shown(user, ids[0]).seats[1].player))

  stalled = dealt([user, guest], ids[1])
  scenarios.move_clock(1m)
  stalled.players[1].send(Server.squirrel.call(stalled.id, 0))
  dealt([user, guest], ids[2]).make(sample_walk())

  // This match is left in its second break.
  first = dealt([user, guest], gathered(user, [guest], 3))
  first.make(sample_walk())
  second = first.go_on()
  second.make(sample_walk())
  scenarios.move_clock(1m)
  user.send(Server.breaks.deal_now(first.id))
  Customer { people: [user, guest], refused: [(signed_out, "/_calls/account/my_name")] }
}
