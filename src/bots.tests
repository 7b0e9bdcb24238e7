import test_tabs { css }
import server/scenarios { kill, start, wait }
import ../share/braid { under }
import ./account { joined }
import ./helpers { cross_anyhow, deal_as, gathered, shown }
import ./lobby
import ./main { play }

test "a bot's crossing is allowed, and no other would score more" (
  hand: Hand,
  crossings: List<Crossing>,
  seed: Int,
) {
  so_far = Braid.after(crossings)
  chosen = choose(hand, so_far, seed)
  expect so_far.allows(chosen)
  for other in so_far.allowed_crossings() {
    expect hand.score(Braid.after(crossings + [other]))
      <= hand.score(Braid.after(crossings + [chosen]))
  }
}

test "a bot winds its pair tighter, or else brings them closer" {
  seed = each(0..10)
  neighbors = Hand { entwine: Pair(:alfie, :biscuit), apart: Pair(:echo, :fig) }
  expect choose(neighbors, Braid.after([under(0)]), seed) == under(0)
  far_apart = Hand { entwine: Pair(:alfie, :fig), apart: Pair(:clover, :dot) }
  expect choose(far_apart, Braid(), seed).gap is 0 | 4
}

test "only the host adds bots, up to a full walk, and not after the deal" with scenarios {
  play(() => {
    (ann, bo) = (joined("ann"), joined("bo"))
    shared = gathered(ann, [bo])
    expect bo.send(Server.lobby.add_bot(shared)) fails e and e.kind is :forbidden
    deal_as(ann, shared)
    expect ann.send(Server.lobby.add_bot(shared)) fails e and e.message.contains("already set off")

    alone = gathered(ann, [])
    for _ in 0..5 { ann.send(Server.lobby.add_bot(alone)) }
    expect ann.send(Server.lobby.add_bot(alone)) fails e and e.message == "This walk is full."
  })
}

test "a bot keeps its pairs secret, and takes its turn even after a restart" with scenarios {
  play(() => {
    ann = joined("ann")
    id = gathered(ann, [])
    ann.send(Server.lobby.add_bot(id))
    deal_as(ann, id)
    wait(5s)
    made = shown(ann, id).crossings.size
    cross_anyhow(ann, id)
    kill()
    start([])
    wait(1m)
    expect shown(ann, id).crossings.size == made + 2
    expect shown(ann, id).seats.all(seat => (seat.hand is none) == seat.is_bot)
  })
}

test "a bot takes its turn after two seconds, and never calls a squirrel" with scenarios {
  play(() => {
    ann = joined("ann")
    id = gathered(ann, [])
    ann.send(Server.lobby.add_bot(id))
    deal_as(ann, id)
    wait(5m)
    before = shown(ann, id)
    made = before.crossings.size
    expect made == if before.seats[0].is_bot { 1 } else { 0 }
    cross_anyhow(ann, id)
    wait(1.8s)
    expect shown(ann, id).crossings.size == made + 1
    wait(400ms)
    expect shown(ann, id).crossings.size == made + 2
  })
}

test "someone plays a whole walk against two bots, who come round again" with scenarios, test_tabs {
  play(() => {
    tab = joined("ann").open_tab("/")
    tab.click("Start a walk")
    for _ in 0..3 {
      tab.click("Add a computer player")
      wait(1s)
    }

    tab.click("Remove Widget")
    expect tab.texts(css(".guest")) == ["ann (you)", "Sprocket", "Gizmo"]
    tab.click("Deal and set off")
    for _ in 0..6 {
      wait(10s)
      expect tab.count(css(".clock")) == 0
      is_first_allowed = tab.is_enabled(css(".choices > :nth-child(1)"))
      tab.click(css(".choices > :nth-child({if is_first_allowed { 1 } else { 2 }})"))
      tab.click("Cross them")
    }

    wait(10s)
    expect tab.texts(css(".standings h3")).sorted() == ["Gizmo", "Sprocket", "ann"]
    tab.click("Walk again")
    expect tab.texts(css(".guest")).sorted() == ["Gizmo", "Sprocket", "ann (you)"]
  })
}
