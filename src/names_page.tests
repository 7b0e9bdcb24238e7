// How names read on the page, whichever way they're written.
import test_tabs { BrowserTab, css }
import server/scenarios { move_clock }
import ../share/braid { sample_walk }
import ./account { joined }
import ./helpers { dealt, gathered, people, shown }
import ./main { play }
import ./rematch
import ./squirrel

with scenarios, test_tabs

// A browser keeps the text of a <bdi> together. Each has to be to the right of the one before it,
// with room between them for a comma.
fn expect_in_order(tab: BrowserTab, line: Str, count: Int) {
  boxes = tab.bounding_boxes(css("{line} bdi"))
  expect boxes.size == count
  for i in 1..count {
    expect boxes[i].x > boxes[i - 1].x + boxes[i - 1].width + 4.0
  }
}

test "an invitation and a break have each name whole and in its place" {
  play(() => {
    own_names =
      each(["Ann", "Bo\u{200f}", "007", "Cy\u{61c}", "2Pac"][..], ["Ann", "דן", "007", "علي"][..])
    players = people(own_names)
    id = gathered(players[0], players[1..], 2)
    tab = joined("di").open_tab("/join/{shown(players[0], id).code}")
    expect tab.is_visible("Coming so far: {own_names.join(", ")}")
    expect tab.texts(css("main p:last-of-type bdi")) == own_names.map(name => Text(name))
    expect_in_order(tab, "main p:last-of-type", own_names.size)

    game = dealt(players, id)
    game.make(sample_walk())
    in_break = players[0].open_tab("/walks/{id}")
    expect in_break.texts(css(".awaited bdi")) == game.names
    expect_in_order(in_break, ".awaited", own_names.size)
  })
}

test "no control character or mark lets a name disturb those after it" {
  set_time_limit(2m)
  play(() => {
    odd = List.filled_by(0x2070, point => Char(u32(point))).filter(c => c.is_unsafe_to_print())
    tab = joined("di").open_tab("/")
    for group in odd.chunks(6) {
      players = group.map(c => joined("person{u32(c)}", shown_as: "1{c}ש"))
      tab.visit("/join/{shown(players[0], gathered(players[0], players[1..])).code}")
      expect_in_order(tab, "main p:last-of-type", group.size)
    }
  })
}

// Only the players' names have a "ש", and an avatar doesn't show that much of one.
fn expect_names_apart(tabs: [BrowserTab], addresses: [Text]) {
  for tab in tabs {
    for address in addresses {
      tab.visit(address)
      shown_names = tab.texts(css("body"))[0].split_text("ש").list().size - 1
      expect shown_names > 1
      expect tab.texts(css("bdi")).count(text => text is "Aש" | "Bש") == shown_names
    }
  }
}

test "every screen sets each name apart from the words around it, and from its number" {
  set_time_limit(2m)
  play(() => {
    players = people(["Aש", "Bש", "Bש"])
    id = gathered(players[0], players[1..], 2)
    tabs = players.map(player => player.open_tab("/"))
    expect_names_apart(tabs, ["/", "/walks/{id}", "/join/{shown(players[0], id).code}"])

    first = dealt(players, id)
    first.make(sample_walk()[..17])
    expect_names_apart(tabs, ["/", "/walks/{id}"])
    move_clock(1m)
    first.players[0].send(Server.squirrel.call(id, 17))
    expect_names_apart(tabs, ["/", "/walks/{id}"])

    last = first.go_on()
    last.make(sample_walk())
    _ = players[2].send(Server.rematch.walk_again(last.id))
    expect_names_apart(tabs, ["/", "/walks/{last.id}"])
  })
}

test "an account's avatar in the header is the same as in a walk" {
  play(() => {
    (name, initials) = each(("Sam (2)", "S2"), ("Sam Lee", "SL"), ("Sam\u{a0}(2)", "S2"))
    sam = joined("sam", shown_as: name)
    tab = sam.open_tab("/walks/{gathered(sam, [])}")
    expect tab.texts(css("header .avatar, .guests .avatar")) == [initials, initials]
  })
}

test "one player's name can't make the next one's read backwards" {
  play(() => {
    ann = joined("ann")
    id = gathered(ann, [joined("bo", shown_as: "Bo\u{202e}"), joined("cy")])
    tab = joined("di").open_tab("/join/{shown(ann, id).code}")
    expect tab.texts(css("main p")).last() == "Coming so far: ann, Bo, cy"
  })
}
