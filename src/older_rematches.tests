import server/backend { fake_user }
import server/saved_state { fake_tx }
import ../share/braid { sample_walk }
import ./lobby
import ./rematch { Rematch }

// Ann's rematch is on offer, and she has removed Cy from it. Di's isn't, so nothing says who has
// been removed from that.
fn older_state() -> State {
  finished = Walk {
    title: "Pond",
    host_id: "ann",
    code: "LAST",
    players: ["ann", "bo", "cy", "di", "ed"],
    is_dealt: true,
    crossings: sample_walk(),
    moved_at: Moment.epoch(),
    older_offer: "ANN",
    older_removed: ["cy"],
  }

  var db = State {}
  db.walks.insert("0", finished)
  for (id, host) in [("00", "di"), ("000", "ann")] {
    db.walks.insert(id, Walk {
      title: "Pond",
      host_id: host,
      code: host.upper_ascii(),
      players: [host],
      moved_at: Moment.epoch(),
      rematch_of: "0",
    })
  }

  db
}

// The host of the walk that "Walk again" takes them to.
fn host_joined(edit db: State, player: Str) -> Text {
  var tx = fake_tx(player, Moment.epoch())
  id = Rematch { id: "0", code: codes.draw() }.save(fake_user(player), edit db, edit tx)
  db.walks.get(id)?.host_id else never
}

test "rematches that were already saved are offered as they were, and keep the removed out" {
  var db = older_state(), tx = fake_tx("ann", Moment.epoch())
  expect host_joined(edit db, "di") == "di" and host_joined(edit db, "cy") == "cy"
  expect host_joined(edit db, "bo") == "ann"
  lobby.Removal { id: "000", player: "bo", new_code: "NEW" }.save(
    fake_user("ann"),
    edit db,
    edit tx,
  )
  expect host_joined(edit db, "bo") == "cy" and host_joined(edit db, "ed") == "ann"
}

test "the oldest data's rematch, which only a code leads to, takes its players even once dealt" {
  var db = State {}
  db.walks.insert("0", Walk {
    title: "Pond",
    host_id: "ann",
    code: "LAST",
    players: ["ann", "bo", "ed"],
    is_dealt: true,
    crossings: sample_walk(),
    moved_at: Moment.epoch(),
    older_offer: "ANN",
  })

  db.walks.insert("00", Walk {
    title: "Pond",
    host_id: "ann",
    code: "ANN",
    players: ["ann"],
    moved_at: Moment.epoch(),
  })

  expect host_joined(edit db, "ann") == "ann" and host_joined(edit db, "bo") == "ann"
  expect db.walks.size() == 2 and db.walks.get("00")?.players == ["ann", "bo"]

  _ = db.walks.update("00", walk => { walk.is_dealt = true })
  expect host_joined(edit db, "ann") == "ann" and host_joined(edit db, "bo") == "ann"
  expect db.walks.size() == 2
  expect host_joined(edit db, "ed") == "ed"
  expect db.walks.all().values().map(walk => walk.players.size).sorted() == [1, 2, 3]
}
