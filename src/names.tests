import test_tabs { css }
import server/scenarios { TestClient }
import ../share/braid { sample_walk }
import ./account { joined }
import ./helpers { deal_as, dealt, gathered, people, shown }
import ./home
import ./lobby
import ./main { play }
import ./rematch

fn name_on(player: TestClient, id: Text) -> Text {
  shown(player, id).seats.first_where(seat => seat.is_mine)?.name else never
}

const sams: List<Text> = ["Sam", "sam (3)", "Sam (2)", "Sam (4)"]

test "four Sams are sent the same numbers everywhere, whoever goes first" with scenarios {
  play(() => {
    players = people(["Sam", "sam", "Sam (2)", "Sam"])
    var openers = Set<Text>()
    while openers.size < 4 {
      id = gathered(players[0], players[1..])
      for player in players {
        invitation = player.send(Server.lobby.invitation(shown(player, id).code))
        expect invitation.host == "Sam" and invitation.names == sams
        expect shown(player, id).seats.map(seat => seat.name) == sams
      }

      game = dealt(players, id)
      _ = openers.add(game.names[0])
      expect players.map(player => name_on(player, id)) == sams
      for player in game.players[1..] {
        [listed] = player.send(Server.home.open_walks()) else never
        expect listed.names == game.names and listed.waiting_for == :player(game.names[0])
      }

      game.make(sample_walk())
      for i, player in players {
        expect shown(player, id).seats.map(seat => seat.name) == game.names
        expect player.send(Server.home.past_walks()).first_where(walk => walk.id == id)?.rivals
          == game.names.filter(name => name != sams[i]).join(", ")
      }
    }

    expect players[3].send(Server.account.my_name()) == "Sam"
  })
}

test "the page tells four Sams apart, from the lobby to the offer of a rematch"
    with scenarios, test_tabs {
  play(() => {
    players = people(["Sam", "sam", "Sam (2)", "Sam"])
    id = gathered(players[0], players[1..])
    tab = players[0].open_tab("/walks/{id}")
    expect tab.texts(css(".guest")) == ["Sam (you)", "sam (3)", "Sam (2)", "Sam (4)"]
    expect tab.texts(css(".guests .avatar")) == ["S", "s3", "S2", "S4"]

    game = dealt(players, id)
    expect game.open_as(game.names[0]).texts(css(".turn-order .avatar")).sorted()
      == ["S", "S2", "S4", "s3"]
    expect game.open_as(game.names[1]).is_visible("{game.names[0]} is choosing")
    game.make(sample_walk())
    rematch_id = players[3].send(Server.rematch.walk_again(id))
    tab.reload()
    expect tab.texts(css(".maker")).reversed()[..4] == game.names.map(name => "by {name}")
    expect tab.texts(css(".standings h3")).sorted() == sams.sorted()

    // The rematch has numbers of its own.
    tab.click("Join Sam (4)'s next walk")
    expect tab.address() == "/walks/{rematch_id}"
      and tab.texts(css(".guest")) == ["Sam", "Sam (2) (you)"]
  })
}

test "names that differ only in the kind of space are numbered" with scenarios {
  play(() => {
    players = people(["Sam Lee", "Sam\u{a0}Lee", "Sam\u{202f}Lee", "Sam\u{3000}Lee", "SamLee"])
    id = gathered(players[0], players[1..])
    expect players.map(player => name_on(player, id))
      == ["Sam Lee", "Sam\u{a0}Lee (2)", "Sam\u{202f}Lee (3)", "Sam\u{3000}Lee (4)", "SamLee"]
  })
}

test "the numbers follow whoever is in the lobby" with scenarios {
  play(() => {
    [ann, first, second] = people(["Ann", "Sam", "Sam"]) else never
    id = gathered(ann, [first, second])
    expect name_on(first, id) == "Sam" and name_on(second, id) == "Sam (2)"
    first.send(Server.lobby.leave(id))
    expect name_on(second, id) == "Sam"
    _ = first.send(Server.lobby.join(shown(ann, id).code))
    expect name_on(first, id) == "Sam (2)" and name_on(second, id) == "Sam"
  })
}

test "computer players and empty names are numbered too" with scenarios {
  play(() => {
    players = people(["Sprocket", "\u{202e}", "\u{202e}", "widget"])
    id = gathered(players[0], [])
    for _ in 0..2 { players[0].send(Server.lobby.add_bot(id)) }
    for guest in players[1..] {
      _ = guest.send(Server.lobby.join(shown(players[0], id).code))
    }

    before = shown(players[0], id).seats.map(seat => (seat.player, seat.name))
    expect before.map(it => it.1)
      == ["Sprocket", "Sprocket (2)", "Widget", "Player", "Player (2)", "widget (2)"]
    deal_as(players[0], id)
    expect shown(players[0], id).seats.all(seat => before.has((seat.player, seat.name)))
  })
}

test "three Sams keep their numbers for a whole match" with scenarios {
  play(() => {
    players = people(["Sam", "Sam", "Sam"])
    var game = dealt(players, gathered(players[0], players[1..], 4))
    for number in 1..=4 {
      if number > 1 { game = game.go_on() }
      expect players.map(player => name_on(player, game.id)) == ["Sam", "Sam (2)", "Sam (3)"]
      game.make(sample_walk())
    }
  })
}

test "no screen is sent a name that changes the direction of the text after it" with scenarios {
  play(() => {
    // These are all of Unicode's embeddings, overrides and isolates. The marks in the last name
    // only affect their neighbors, and people who write from right to left need them.
    controls = "\u{202a}\u{202b}\u{202c}\u{202d}\u{202e}\u{2066}\u{2067}\u{2068}\u{2069}"
    persian = "علی\u{200c}رضا\u{200f}"
    (typed, own_name) = each(("B{controls}o{controls}", "Bo"), (controls, ""), (persian, persian))
    name: Text = if own_name == "" { "Player" } else { own_name }
    (ann, bo) = (joined("ann"), joined("bo", shown_as: typed))
    id = gathered(bo, [ann])
    invitation = ann.send(Server.lobby.invitation(shown(bo, id).code))
    expect invitation.host == name and invitation.names == [name, "ann"]
    expect shown(ann, id).seats.map(seat => seat.name) == [name, "ann"]
    expect ann.send(Server.home.open_walks())[0].names == [name, "ann"]

    dealt([bo, ann], id).make(sample_walk())
    _ = bo.send(Server.rematch.walk_again(id))
    expect ann.send(Server.home.past_walks())[0].rivals == name
    expect shown(ann, id).rematch_host == name
    expect bo.send(Server.account.my_name()) == own_name
  })
}
