import server/access_test { Customer }
import server/scenarios { anonymous }
import server/two_worlds
import ../share/braid { sample_walk }
import ./account { joined, mailed_code }
import ./lobby { shown }
import ./main { play }
import ./squirrel
import ./turns { dealt, set_off }
import ./reset

// This fails if a user can see or change what's another's. It finds each export by itself.
test "each route keeps users apart" with scenarios {
  set_time_limit(5m)
  access_test.run(play, set_up_users, [
    :shared("/_calls/account/join"),
    :shared("/_calls/reset/*"),
    // A code works for whoever has it.
    :shared_input("/_calls/lobby/invitation /_calls/lobby/join", "code"),
  ])
}

// This plays a scene twice, and fails if any route sends an outsider something different.
test "a stranger can't tell what has happened on a walk" with scenarios {
  set_time_limit(5m)
  two_worlds.run(play, worlds => {
    (game, stranger) = (set_off(["ann", "bo"]), joined("mal"))
    _ = worlds.secretly(owner: game.players[0], outsiders: [stranger, anonymous()], () => {
      game.players[0].post_call(Server.turns.cross(game.id, 0, 2, :over))
    })

    // The test can't make up the mailed code that this route needs.
    for i, outsider in [stranger, anonymous()] {
      (_, since) = (joined("forgetful{i}"), scenarios.checkpoint())
      outsider.send(Server.reset.send_link("forgetful{i}@example.com"))
      outsider.send(Server.reset.set_password(mailed_code("forgetful{i}", since), "a-new-password"))
    }
  })
}

// This is called for each of two users, on one server. Each gets a walk at every stage.
fn set_up_users(name: Str) -> Customer {
  (user, guest, signed_out) = (joined(name), joined("guest-{name}"), joined("old-{name}"))
  expect signed_out.post("/_calls/sign_out", "").status() == 204
  ids = ["pond", "hill", "beach", "wood"].map(
    place => user.send(Server.lobby.start("{name}'s {place}"))
  )
  for id in ids { _ = guest.send(Server.lobby.join(shown(user, id).code)) }
  user.send(Server.lobby.remove(ids[0], shown(user, ids[0]).seats[1].player))

  stalled = dealt([user, guest], ids[1])
  scenarios.move_clock(1m)
  stalled.players[1].send(Server.squirrel.call(stalled.id, 0))
  dealt([user, guest], ids[2]).make(sample_walk())
  Customer { people: [user, guest], refused: [(signed_out, "/_calls/account/my_name")] }
}
