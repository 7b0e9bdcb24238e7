// Covering one's own pairs.
import test_tabs { BrowserTab, css }
import server/scenarios { wait }
import ../share/braid { sample_walk }
import ./breaks { match_of }
import ./main { play }
import ./match_page { open_for }

with scenarios, test_tabs

// In a match, that's two pairs, their two marks in the chart, the score, and the total and place.
fn secrets_on(tab: BrowserTab) -> Int { tab.count(css(".entwine, .apart, .score, .outlook")) }

fn is_covered(tab: BrowserTab) -> Bool { tab.is_visible("Show") and secrets_on(tab) == 0 }

fn is_showing(tab: BrowserTab) -> Bool { tab.is_visible("Cover") and secrets_on(tab) == 6 }

test "pairs stay covered through a reload, Back and the next walk, until they're shown" {
  play(() => {
    first = match_of(2, ["ann", "bo"])
    ann = open_for(first, "ann")
    ann.click("Cover")
    ann.reload()
    expect is_covered(ann)
    ann.click("Six Tangled Leashes")
    ann.back()
    expect is_covered(ann)
    bo = open_for(first, "bo")
    expect is_showing(bo)

    first.make(sample_walk())
    wait(3s)
    expect ann.count(css(".revealed")) == 4 and ann.count(css(".chart :is(.entwine, .apart)")) == 2
    ann.click("Ready")
    bo.click("Ready")
    wait(3s)
    expect ann.address() == "/walks/{first.next().id}" and is_covered(ann) and is_showing(bo)
    ann.click("Show")
    expect is_showing(ann)
    ann.reload()
    expect is_showing(ann)
  })
}
