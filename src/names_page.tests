// How names read on the page, whichever way they're written.
import test_tabs { BrowserTab, css }
import server/scenarios
import ../share/braid { sample_walk }
import ./account { joined }
import ./lobby { gathered, shown }
import ./main { play }
import ./names { people }
import ./turns { dealt }

with scenarios, test_tabs

// A browser keeps the text of a <bdi> together. Each has to be to the right of the one before it,
// with room between them for a comma.
fn expect_in_order(tab: BrowserTab, line: Str, count: Int) {
  boxes = tab.bounding_boxes(css("{line} bdi"))
  expect boxes.size == count
  for i in 1..count {
    expect boxes[i].x > boxes[i - 1].x + boxes[i - 1].width + 4.0
  }
}

test "an invitation and a break have each name whole and in its place" {
  play(() => {
    own_names =
      each(["Ann", "Bo\u{200f}", "007", "Cy\u{61c}", "2Pac"][..], ["Ann", "דן", "007", "علي"][..])
    players = people(own_names)
    id = gathered(players[0], players[1..], 2)
    tab = joined("di").open_tab("/join/{shown(players[0], id).code}")
    expect tab.is_visible("Coming so far: {own_names.join(", ")}")
    expect tab.texts(css("main p:last-of-type bdi")) == own_names.map(name => Text(name))
    expect_in_order(tab, "main p:last-of-type", own_names.size)

    game = dealt(players, id)
    game.make(sample_walk())
    in_break = players[0].open_tab("/walks/{id}")
    expect in_break.texts(css(".awaited bdi")) == game.names
    expect_in_order(in_break, ".awaited", own_names.size)
  })
}
