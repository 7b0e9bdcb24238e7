// How the screens fit a phone.
import test_tabs { BrowserTab, css }
import server/scenarios { move_clock }
import ../share/braid { sample_walk }
import ./account { joined }
import ./helpers { dealt, gathered, set_off, shown }
import ./lobby
import ./main { play }
import ./rematch
import ./squirrel

with scenarios, test_tabs

test "a phone shows whose turn a squirrel took" {
  play(() => {
    game = set_off(["annabel", "bernard"])
    move_clock(1m)
    game.players[1].send(Server.squirrel.call(game.id, 0))
    tab = game.open_as(game.names[0])
    tab.resize(360, 740)
    expect not tab.overflows_horizontally(css(".maker"))
  })
}

test "the offer of a rematch fits a phone, even with a long name" {
  play(() => {
    (ann, bo) = (joined("ann"), joined("bo", shown_as: "Mohammed Abdulrahman Al-Mansur"))
    game = dealt([ann, bo], gathered(ann, [bo]))
    game.make(sample_walk())
    _ = bo.send(Server.rematch.walk_again(game.id))
    tab = ann.open_tab("/walks/{game.id}")
    tab.resize(360, 740)
    expect not tab.overflows_horizontally(css("html"))
  })
}

fn expect_fits(tab: BrowserTab, address: Str) {
  tab.visit(address)
  expect not tab.overflows_horizontally(
    css("html, main, .card, .card :is(li, p, h3, span, button)")
  )
}

test "no screen spills out or cuts off its text, with the widest names" {
  set_time_limit(2m)
  play(() => {
    players = ["ann", "bo"].map(name => joined(name, shown_as: "W".repeat(30)))
    id = players[0].send(Server.lobby.start("W".repeat(60)))
    code = shown(players[0], id).code
    _ = players[1].send(Server.lobby.join(code))
    tabs = players.map(player => player.open_tab("/"))
    for tab in tabs { tab.resize(360, 740) }
    for address in ["/", "/join/{code}", "/walks/{id}"] { expect_fits(tabs[0], address) }

    game = dealt(players, id)
    game.make(sample_walk()[..17])
    move_clock(1m)
    for tab in tabs {
      for address in ["/", "/walks/{id}"] { expect_fits(tab, address) }
    }

    game.players[0].send(Server.squirrel.call(id, 17))
    _ = players[1].send(Server.rematch.walk_again(id))
    for address in ["/", "/walks/{id}"] { expect_fits(tabs[0], address) }
  })
}

test "the scoreboard of six walks and six wide names fits a phone" {
  set_time_limit(2m)
  play(() => {
    players = ["ann", "bo", "cy", "di", "ed", "flo"].map(it => joined(it, shown_as: "W".repeat(30)))
    var game = dealt(players, gathered(players[0], players[1..], 6))
    tab = players[0].open_tab("/")
    tab.resize(360, 740)
    for number in 1..=6 {
      if number > 1 { game = game.go_on() }
      if number is 1 | 6 {
        expect_fits(tab, "/walks/{game.id}")
        expect tab.count(css(".card p.outlook, .scoreboard .you")) == 2
      }

      game.make(sample_walk())
      if number < 5 { continue }
      for address in ["/", "/walks/{game.id}"] { expect_fits(tab, address) }
      expect not tab.overflows_horizontally(css(".scoreboard div, .scoreboard td"))
    }
  })
}
