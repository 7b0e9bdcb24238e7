import server/scenarios
import ./account { joined }
import ./helpers { deal_as, gathered, shown }
import ./lobby
import ./main { play }

test "no pair is dealt twice, and each can be dealt for either purpose" {
  var entwined = Set<dogs.Pair>(), kept_apart = Set<dogs.Pair>()
  for _ in 0..300 {
    hands = draw_hands()
    expect Set.of(hands.flat_map(hand => [hand.entwine, hand.apart])).size == 12
    _ = entwined.add(hands[0].entwine)
    _ = kept_apart.add(hands[0].apart)
  }

  expect entwined.size == 15 and kept_apart.size == 15
}

test "each player, even the host, is shown their own pairs and no others" with scenarios {
  play(() => {
    players = ["ann", "bo", "cy"].map(name => joined(name))
    id = gathered(players[0], players[1..])
    deal_as(players[0], id)
    var hands = Set<Hand>()
    for player in players {
      for seat in shown(player, id).seats {
        expect (seat.hand is not none) == seat.is_mine
        if seat.hand is some(hand) { _ = hands.add(hand) }
      }
    }

    expect hands.size == 3
  })
}

test "the host and a guest can each be dealt any pair" with scenarios {
  play(() => {
    players = [joined("ann"), joined("bo")]
    var seen = Set<(Int, dogs.Pair)>()
    for _ in 0..150 {
      id = gathered(players[0], players[1..])
      deal_as(players[0], id)
      for i, player in players {
        hand = shown(player, id).seats.first_where(seat => seat.is_mine)?.hand else never
        _ = seen.add((i, hand.entwine))
      }

      players[0].send(Server.lobby.call_off(id))
    }

    expect seen.size == 2 * 15
  })
}

test "anyone may be drawn to go first" with scenarios {
  play(() => {
    (ann, guests) = (joined("ann"), [joined("bo"), joined("cy")])
    var openers = Set<Text>()
    for _ in 0..40 {
      id = gathered(ann, guests)
      deal_as(ann, id)
      _ = openers.add(shown(ann, id).seats[0].name)
      ann.send(Server.lobby.call_off(id))
    }

    expect openers.size == 3
  })
}

test "only the host deals, to two or more, and only to those that they saw" with scenarios {
  play(() => {
    (ann, bo) = (joined("ann"), joined("bo"))
    id = gathered(ann, [])
    expect deal_as(ann, id) fails e and e.message == "A walk needs at least two players."
    alone = shown(ann, id)
    _ = bo.send(Server.lobby.join(alone.code))
    expect deal_as(bo, id) fails e and e.message == "Only the host can do that."
    expect ann.send(Server.dealing.deal(id, Seen.of(alone.seats.map(seat => seat.player)))) fails e
      and e.message.contains("Someone has just joined or left")
  })
}

test "once the pairs are dealt, nobody comes, goes or deals again" with scenarios {
  play(() => {
    (ann, bo, cy) = (joined("ann"), joined("bo"), joined("cy"))
    id = gathered(ann, [bo])
    before = shown(ann, id)
    deal_as(ann, id)
    too_late = "This walk has already set off."
    expect cy.send(Server.lobby.invitation(before.code)) fails e and e.message == too_late
    expect cy.send(Server.lobby.join(before.code)) fails e and e.message == too_late
    expect bo.send(Server.lobby.leave(id)) fails e and e.message == too_late
    expect ann.send(Server.lobby.remove(id, before.seats[1].player)) fails e
      and e.message == too_late
    expect deal_as(ann, id) fails e and e.message == too_late
    expect bo.send(Server.lobby.join(before.code)) == id
  })
}
