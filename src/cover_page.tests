// Covering one's own pairs.
import random
import sim { always }
import test_tabs { BrowserTab, css, open_tab }
import server/scenarios { wait }
import ../share/braid { sample_walk }
import ./account { joined, sign_in_by_form }
import ./helpers { dealt, gathered, set_off }
import ./main { play }

with scenarios, test_tabs

// In a match, that's two pairs, their two marks in the chart, the score, and the total and place.
fn secrets_on(tab: BrowserTab) -> Int { tab.count(css(".entwine, .apart, .score, .outlook")) }

fn is_covered(tab: BrowserTab) -> Bool { tab.is_visible("Show") and secrets_on(tab) == 0 }

fn is_showing(tab: BrowserTab) -> Bool { tab.is_visible("Cover") and secrets_on(tab) == 6 }

test "pairs stay covered through a reload, Back and the next walk, until they're shown" {
  play(() => {
    first = set_off(["ann", "bo"], 2)
    ann = first.open_as("ann")
    ann.click("Cover")
    ann.reload()
    expect is_covered(ann)
    ann.click("Six Tangled Leashes")
    ann.back()
    expect is_covered(ann)
    bo = first.open_as("bo")
    expect is_showing(bo)

    first.make(sample_walk())
    wait(3s)
    expect ann.count(css(".revealed")) == 4 and ann.count(css(".chart :is(.entwine, .apart)")) == 2
    ann.click("Ready")
    bo.click("Ready")
    wait(3s)
    expect ann.address() == "/walks/{first.next().id}" and is_covered(ann) and is_showing(bo)
    ann.click("Show")
    expect is_showing(ann)
    ann.reload()
    expect is_showing(ann)
  })
}

// What may happen in one of a player's tabs, while they're in a match.
type Step = reload | away_and_back | reopen | other_match | next_walk | lend_the_browser

fn sign_in_as(tab: BrowserTab, name: Str) {
  tab.click("Your account")
  tab.click("Sign out")
  sign_in_by_form(tab, name, "a-password")
}

// This needs Chromium, which is slow. So it's one run, with every step after each press.
test "whatever happens in a browser, only its player's own press covers or shows their pairs" {
  set_time_limit(5m)
  play(() => {
    (ann, bo) = (joined("ann"), joined("bo"))
    var games = List.filled_by(2, _ => dealt([ann, bo], gathered(ann, [bo], 4)))

    // The browser has a session of its own, so that signing out there leaves `ann` signed in.
    first_tab = open_tab("/walks/{games[0].id}")
    sign_in_by_form(first_tab, "ann", "a-password")
    var tabs = [first_tab, open_tab("/walks/{games[0].id}")], rng = random.new(1)
    for (pressed, opposite) in [("Cover", "Show"), ("Show", "Cover"), ("Cover", "Show")] {
      tabs[rng.below(2)].click(pressed)
      var steps: List<Step> = Step.all
      rng.shuffle(edit steps)
      for step in steps {
        which = rng.below(2)
        tab = tabs[which]
        match step {
          :reload => tab.reload()
          :away_and_back => {
            tab.click("Six Tangled Leashes")
            tab.back()
          }
          :reopen => {
            tab.close()
            tabs[which] = open_tab("/walks/{games[0].id}")
          }
          :other_match => {
            games.reverse()
            for open in tabs { open.visit("/walks/{games[0].id}") }
          }
          :next_walk => {
            games[0].make(sample_walk())
            games[0] = games[0].go_on()
          }
          :lend_the_browser => {
            sign_in_as(tab, "bo")
            tab.visit("/walks/{games[0].id}")
            if tab.is_visible(opposite) { tab.click(opposite) }
            sign_in_as(tab, "ann")
            for open in tabs { open.visit("/walks/{games[0].id}") }
          }
        }

        wait(3s)
        for open in tabs {
          expect if pressed == "Cover" { is_covered(open) } else { is_showing(open) }
        }
      }
    }
  })
}

test "covered pairs don't appear for a moment while a screen loads" {
  play(() => {
    first = set_off(["ann", "bo"], 2)
    tab = first.open_as("ann")
    tab.click("Cover")
    always(
      () => tab.count(css(".goal, .score, .outlook")) == 0,
      () => {
        tab.reload()
        tab.click("Six Tangled Leashes")
        tab.back()
        first.make(sample_walk())
        _ = first.go_on()
        wait(3s)
      },
    )

    expect tab.is_visible("Walk 2 of 2") and is_covered(tab)
  })
}

test "pairs can be covered and shown in a browser that can't store anything" {
  play(() => {
    first = set_off(["ann", "bo"], 2)
    tab = first.open_as("ann")
    tab.set_storage_full(true)
    tab.click("Cover")
    tab.hide()
    tab.show()
    expect is_covered(tab)
    first.make(sample_walk())
    _ = first.go_on()
    wait(3s)
    expect tab.is_visible("Walk 2 of 2") and is_covered(tab)
    tab.click("Show")
    expect is_showing(tab)
  })
}
