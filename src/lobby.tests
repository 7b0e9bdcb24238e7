import tasks
import server/scenarios { TestClient, anonymous }
import ./account { joined }
import ./helpers { gathered, shown }
import ./main { play }
import ./walks

with scenarios

fn names(player: TestClient, id: Text) -> List<Text> {
  shown(player, id).seats.map(seat => seat.name)
}

test "a friend joins by the code, however they type it, and gets one seat" {
  play(() => {
    (ann, bo) = (joined("ann"), joined("bo"))
    id = gathered(ann, [])
    code = shown(ann, id).code
    expect bo.send(Server.lobby.invitation(code)) == Invitation {
      title: "Round the pond",
      pace: :brisk,
      length: 1,
      host: "ann",
      names: ["ann"],
      walk_id: none,
    }

    expect bo.send(Server.lobby.join(code.lower_ascii().replace("-", " "))) == id
    expect bo.send(Server.lobby.join(code)) == id
    expect names(bo, id) == ["ann", "bo"]
  })
}

test "without the code, a walk can't be seen, joined or changed" {
  play(() => {
    (ann, mal) = (joined("ann"), joined("mal"))
    id = gathered(ann, [])
    for guess in ["", "2222-2222", id] {
      expect mal.send(Server.lobby.join(guess)) fails e and e.kind is :not_found
    }

    expect mal.send(Server.walks.show(id)) fails e and e.kind is :not_found
    expect mal.send(Server.lobby.call_off(id)) fails e and e.kind is :not_found
    expect anonymous().send(Server.lobby.invitation(shown(ann, id).code)) fails e
      and e.kind is :signed_out
  })
}

test "when three people race for the last seat, one gets it" {
  play(() => {
    ann = joined("ann")
    id = gathered(ann, ["bo", "cy", "di", "ed"].map(name => joined(name)))
    (late, code) = (["flo", "gus", "hal"].map(name => joined(name)), shown(ann, id).code)
    replies = tasks.map_index(late.size, i => late[i].post_call(Server.lobby.join(code)))
    expect replies.count(reply => reply.status() == 200) == 1
    expect replies.count(reply => reply.contains("This walk is full.")) == 2
    expect names(ann, id).size == 6
  })
}

test "only the host removes someone, who can't come back by the old code" {
  play(() => {
    (ann, bo, cy) = (joined("ann"), joined("bo"), joined("cy"))
    id = gathered(ann, [bo, cy])
    before = shown(cy, id)
    removal = Server.lobby.remove(id, before.seats[2].player)
    expect bo.send(removal) fails e and e.message == "Only the host can do that."
    ann.send(removal)
    expect names(ann, id) == ["ann", "bo"]
    expect shown(cy, id) fails e and e.kind is :not_found
    expect cy.send(Server.lobby.join(before.code)) fails e and e.kind is :not_found
  })
}

test "a friend's invitation still works after the host removes a bot to make room" {
  play(() => {
    (ann, bo) = (joined("ann"), joined("bo"))
    id = gathered(ann, [])
    joining = Server.lobby.join(shown(ann, id).code)
    for _ in 0..5 { ann.send(Server.lobby.add_bot(id)) }
    expect bo.send(joining) fails e and e.message == "This walk is full."
    ann.send(Server.lobby.remove(id, "gizmo"))
    expect bo.send(joining) == id
  })
}

test "a guest can leave, and only the host can call the walk off" {
  play(() => {
    (ann, bo) = (joined("ann"), joined("bo"))
    id = gathered(ann, [bo])
    expect bo.send(Server.lobby.call_off(id)) fails e and e.kind is :forbidden
    expect ann.send(Server.lobby.leave(id)) fails e and e.message.contains("The host can't leave")
    bo.send(Server.lobby.leave(id))
    expect names(ann, id) == ["ann"]
    ann.send(Server.lobby.call_off(id))
    expect shown(ann, id) fails e and e.kind is :not_found
  })
}

test "a host gets a single walk unless they choose two to six, and no other length" {
  play(() => {
    ann = joined("ann")
    expect shown(ann, ann.send(Server.lobby.start("Pond"))).length == 1
    for length in -1..=7 {
      body = "\{\"title\":\"Pond\",\"pace\":\"brisk\",\"length\":{length}}"
      expect ann.post("/_calls/lobby/start", body).status()
        == if length is 1..=6 { 200 } else { 400 }
    }
  })
}
