import server/access_test { Customer }
import server/scenarios
import ./account { joined }
import ./dealing { deal_as }
import ./lobby { shown }
import ./main { play }
import ./squirrel
import ./turns

// This fails if a user can see or change what's another's. It finds each export by itself.
test "each route keeps users apart" with scenarios {
  set_time_limit(5m)
  access_test.run(play, set_up_users, [
    :shared("/_calls/account/join"),
    :shared("/_calls/reset/*"),
    // A code works for whoever has it.
    :shared_input("/_calls/lobby/invitation /_calls/lobby/join", "code"),
  ])
}

// This is called for each of two users, on one server.
fn set_up_users(name: Str) -> Customer {
  (user, signed_out) = (joined(name), joined("old-{name}"))
  expect signed_out.post("/_calls/sign_out", "").status() == 204
  guest = joined("guest-{name}")
  ids = ["pond", "hill", "beach"].map(place => user.send(Server.lobby.start("{name}'s {place}")))
  for id in ids { _ = guest.send(Server.lobby.join(shown(user, id).code)) }
  user.send(Server.lobby.remove(ids[0], shown(user, ids[0]).seats[1].player))
  deal_as(user, ids[1])
  opener = if shown(user, ids[1]).seats[0].is_mine { user } else { guest }
  opener.send(Server.turns.cross(ids[1], 0, 0, :over))
  scenarios.move_clock(1m)
  opener.send(Server.squirrel.call(ids[1], 1))
  Customer { people: [user, guest], refused: [(signed_out, "/_calls/account/my_name")] }
}
