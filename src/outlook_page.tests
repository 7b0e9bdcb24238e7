// The line that tells a player where they'd stand in the match.
import test_tabs { BrowserTab, css }
import server/scenarios { wait }
import ../share/braid { over, sample_walk }
import ./account { joined }
import ./helpers { Game, gathered, set_off }
import ./main { play, play_with_stacked_deck }
import ./score_helpers { play_for }

with scenarios, test_tabs

fn expect_told(tab: BrowserTab, score: Str, total: Str, place: Str) {
  expect tab.texts(css(".score, .score + .outlook")) == [
    "If the walk ended now, you'd score {score}.",
    "Your match total would be {total}. That's {place} place against the others' finished walks, as their scores in this one are secret.",
  ]
}

test "at the deal, each player is told their own total and place" {
  play(() => {
    third = play_for(set_off(["ann", "bo", "cy"], 3), [[5, 1, -1], [-2, 1, 0]])[1].go_on()
    expect_told(third.open_as("ann"), "0", "3", "1st")
    expect_told(third.open_as("bo"), "0", "2", "2nd")
    expect_told(third.open_as("cy"), "0", "−1", "3rd")
  })
}

test "at the first deal, everyone shares first place" {
  play(() => {
    first = set_off(["ann", "bo"], 2)
    for name in first.names { expect_told(first.open_as(name), "0", "0", "a shared 1st") }
  })
}

test "between equal totals, whoever has won more walks is told that they're ahead" {
  play(() => {
    fourth = play_for(set_off(["ann", "bo"], 4), [[3, 1], [0, 1], [0, 1]])[2].go_on()
    expect_told(fourth.open_as("bo"), "0", "3", "1st")
    expect_told(fourth.open_as("ann"), "0", "3", "2nd")
  })
}

// The second walk of a match in which Ann and Bo had these scores. It's Ann's turn.
fn second_walk(scores: List<Int>) -> Game {
  play_for(set_off(["ann", "bo"], 3), [scores])[0].go_on()
}

fn scoreboard_totals(tab: BrowserTab) -> List<Text> { tab.texts(css(".scoreboard td:last-child")) }

test "the line follows each crossing that's made, and not one that's picked" {
  play_with_stacked_deck(() => {
    game = second_walk([6, -3])
    tab = game.open_as("ann")
    expect tab.texts(css(".goal p")) == ["Alfie & Biscuit", "Clover & Dot"]
    tab.click("Alfie over Biscuit")
    expect_told(tab, "0", "6", "1st")
    tab.click("Cross them")
    expect_told(tab, "1", "7", "1st")
    expect scoreboard_totals(tab) == ["6", "−3"]

    game.make([over(0)])
    wait(3s)
    expect_told(tab, "2", "8", "1st")
    tab.click("Clover under Dot")
    expect_told(tab, "2", "8", "1st")
    expect scoreboard_totals(tab) == ["6", "−3"]
    tab.click("Cross them")
    expect_told(tab, "1", "7", "1st")
    expect scoreboard_totals(tab) == ["6", "−3"]

    tab.click("Cover")
    expect tab.count(css(".outlook")) == 0
    tab.click("Show")
    expect_told(tab, "1", "7", "1st")
  })
}

test "a player's place moves with their own score, and gives away nobody else's" {
  play_with_stacked_deck(() => {
    game = second_walk([0, 1])
    (ann, bo) = (game.open_as("ann"), game.open_as("bo"))

    // Ann first draws level, when Bo is still ahead on walks won, and then passes him.
    for (score, place) in [("1", "2nd"), ("2", "1st")] {
      game.make([over(0)])
      wait(3s)
      expect_told(ann, score, score, place)
      expect_told(bo, "0", "1", "1st")
    }

    // Now Bo winds his own pair, and would really be ahead again.
    game.make([over(4), over(4)])
    wait(3s)
    expect_told(ann, "2", "2", "1st")
    expect_told(bo, "2", "3", "1st")
  })
}

test "there's no line in a lobby, in a break, on an earlier walk or after the match" {
  play(() => {
    cy = joined("cy")
    lobby = cy.open_tab("/walks/{gathered(cy, [], 2)}")
    expect lobby.is_visible("A match of 2 walks") and lobby.count(css(".outlook")) == 0

    first = set_off(["ann", "bo"], 2)
    first.make(sample_walk()[..17])
    tab = first.open_as("ann")
    expect tab.count(css(".outlook")) == 1
    first.make(sample_walk()[17..])
    wait(3s)
    expect tab.is_visible("Ready") and tab.count(css(".outlook")) == 0

    second = first.go_on()
    wait(3s)
    expect tab.is_visible("Walk 2 of 2") and tab.count(css(".outlook")) == 1
    tab.click(css(".walk-links a", text: "Walk 1"))
    expect tab.is_visible("Walk 1 of 2") and tab.count(css(".outlook")) == 0

    second.make(sample_walk())
    tab.click(css(".walk-links a", text: "Walk 2"))
    expect tab.is_visible("Walk again") and tab.count(css(".outlook")) == 0
  })
}

test "a single walk has a score, but no line" {
  play(() => {
    tab = set_off(["ann", "bo"]).open_as("ann")
    expect tab.count(css(".score")) == 1 and tab.count(css(".outlook")) == 0
  })
}
