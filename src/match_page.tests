// A match, through the page.
import test_tabs { BrowserTab, css }
import server/scenarios { move_clock, wait }
import ../share/braid { over, sample_walk }
import ./account { joined }
import ./helpers { deal_as, finished, gathered, play_out, set_off }
import ./lobby
import ./main { play }
import ./score_helpers { play_for }

with scenarios, test_tabs

// The scoreboard's rows, from the top.
fn rows(tab: BrowserTab) -> List<Text> {
  List.filled_by(
    tab.count(css(".scoreboard tbody tr")),
    row => tab.texts(css(".scoreboard tbody tr:nth-child({row + 1}) td")).join(" | "),
  )
}

fn verdicts(tab: BrowserTab) -> List<Text> {
  tab.texts(css(".verdict, .lesser-verdict, .match-verdict"))
}

test "each walk shows its number and the current scoreboard, and the last says who won the match" {
  play(() => {
    games = play_for(set_off(["ann", "bo", "cy"], 3), [[5, 1, -1], [-2, 1, 0]])
    third = games[1].go_on()
    tab = third.open_as("cy")
    expect tab.is_visible("Walk 3 of 3") and tab.count(css(".match-verdict")) == 0
    expect tab.texts(css(".scoreboard th")) == ["Place", "Player", "Walk 1", "Walk 2", "Total"]
    expect tab.texts(css(".scoreboard tbody tr:first-child .numeric")) == ["1st", "5", "−2", "3"]
    expect rows(tab) == [
      "1st | ann 1 won | 5 | −2 | 3",
      "2nd | bo 1 won | 1 | 1 | 2",
      "3rd | cy (you) 0 won | −1 | 0 | −1",
    ]

    _ = play_for(third, [[1, 2, 2]])
    wait(3s)
    for number in [3, 1, 2] {
      tab.click(css(".walk-links a", text: "Walk {number}"))
      expect tab.is_visible("Walk {number} of 3")
      expect tab.texts(css(".match-verdict")) == ["bo wins the match!"]
      expect rows(tab) == [
        "1st | bo 2 won | 1 | 1 | 2 | 4",
        "2nd | ann 1 won | 5 | −2 | 1 | 4",
        "3rd | cy (you) 1 won | −1 | 0 | 2 | 1",
      ]
    }

    expect tab.texts(css("main h2"))[..2] == ["bo wins the match!", "This walk: bo wins!"]
    expect third.open_as("bo").is_visible("You win the match!")
  })
}

test "in a break, each player's scoreboard marks their own row and no other" {
  play(() => {
    second = play_for(set_off(["ann", "bo", "cy"], 3), [[5, 1, -1], [-2, 1, 0]])[1]
    names = css(".scoreboard td:nth-child(2)")
    expect second.open_as("cy").texts(names) == ["ann 1 won", "bo 1 won", "cy (you) 0 won"]
    expect second.open_as("bo").texts(names) == ["ann 1 won", "bo (you) 1 won", "cy 0 won"]
    expect second.open_as("ann").texts(names) == ["ann (you) 1 won", "bo 1 won", "cy 0 won"]
  })
}

test "a walk's winner is announced as that of the walk, in its break and while the next is in play" {
  play(() => {
    games = play_for(set_off(["ann", "bo", "cy"], 3), [[5, 1, -1], [-2, 1, 0]])
    tab = games[1].open_as("cy")
    expect tab.is_visible("Ready") and verdicts(tab) == ["This walk: bo wins!"]
    expect tab.attribute(css(".lesser-verdict"), "role") == "status"
    expect tab.count(css("main h2 svg")) == 0
    _ = games[1].go_on()
    expect verdicts(games[0].open_as("cy")) == ["This walk: ann wins!"]
  })
}

test "a single walk's winner has the trophy" {
  play(() => {
    tab = play_for(set_off(["ann", "bo"]), [[0, 1]])[0].open_as("ann")
    expect verdicts(tab) == ["bo wins!"] and tab.count(css("main h2 svg")) == 1
  })
}

test "players who are level on totals and on walks won both win the match" {
  play(() => {
    last = play_for(set_off(["ann", "bo", "cy"], 2), [[2, 0, 1], [0, 2, 0]])[1]
    tab = last.open_as("cy")
    winners = last.names.filter(name => name != "cy")
    expect tab.texts(css(".match-verdict")) == ["{winners.join(" and ")} win the match!"]
    expect tab.texts(css(".scoreboard .badge")) == ["1st", "1st", "3rd"]
    expect rows(tab)[2] == "3rd | cy (you) 0 won | 1 | 0 | 1"
  })
}

test "three who share a match and its last walk are named in that walk's order of turns" {
  play(() => {
    first = set_off(["Ann", "Bo", "Cy"], 2, opener: "Ann")
    last = play_for(first, [[1, 1, 1], [0, 0, 0]])[1]
    expect last.names == ["Bo", "Cy", "Ann"]
    expect verdicts(last.open_as("Cy"))
      == ["Bo, Cy and Ann win the match!", "This walk: Bo, Cy and Ann share the win!"]
  })
}

test "a match that's called off says so, and has no winner" {
  play(() => {
    first = play_for(set_off(["ann", "bo"], 3), [[0, 2]])[0]
    second = first.go_on()
    if second.names[0] != "bo" { second.make([over(0)]) }
    move_clock(48h)
    host = second.open_as("ann")
    host.click("Call off")
    expect host.is_visible("Call off this match?")
    host.click("Call it off")

    tab = first.open_as("bo")
    expect tab.is_visible("This match was called off, with no winner.")
    expect tab.count(css(".match-verdict, .scoreboard .success")) == 0
    expect rows(tab) == ["1st | bo (you) 1 won | 2 | 2", "2nd | ann 0 won | 0 | 0"]
    expect verdicts(tab) == ["This walk: You win!"]
    expect tab.texts(css(".walk-links a")) == ["Walk 1"] and tab.is_visible("Walk again")
  })
}

test "a single walk has no number and no scoreboard" {
  play(() => {
    game = set_off(["ann", "bo"])
    game.make(sample_walk()[..each(0, 18)])
    expect game.open_as(game.names[0]).count(css(".scoreboard, .walk-number")) == 0
  })
}

test "everyone sees who isn't ready, and the last press takes them all to the next walk" {
  play(() => {
    game = finished(["ann", "bo", "cy"], 3)
    (tabs, names) = (game.names.map(name => game.open_as(name)), game.names)
    expect tabs[0].is_visible("Not ready yet: {names[0]} (you), {names[1]} and {names[2]}")
    expect tabs[0].count(css(".lesser-verdict")) == 1 and tabs[0].count(css(".revealed")) == 6
    tabs[1].click("Ready")
    wait(3s)
    expect tabs[0].is_visible("Not ready yet: {names[0]} (you) and {names[2]}")
    expect tabs[1].is_visible("You're ready") and not tabs[1].is_visible("Ready")
    tabs[0].click("Ready")
    wait(3s)
    tabs[2].click("Ready")
    wait(3s)
    for tab in tabs {
      expect tab.address() == "/walks/{game.next().id}" and tab.is_visible("Crossing 1 of 18")
    }

    expect tabs[1].count(css(".choices button:not(:disabled)")) == 10
    expect tabs[1].is_visible("Not a tangle in sight, so far.")
  })
}

test "a break offers to deal once its time is up, which takes along someone who isn't ready" {
  play(() => {
    game = finished(["ann", "bo"], 3)
    (ann, bo) = (game.open_as("ann"), game.open_as("bo"))
    wait(50s)
    expect not bo.is_visible("Deal now")
    wait(15s)
    expect ann.is_visible("Deal now") and ann.address() == "/walks/{game.id}"
    bo.click("Deal now")
    wait(3s)
    expect ann.address() == "/walks/{game.next().id}" and bo.address() == ann.address()
  })
}

test "a break says what's next, and how long it is until anyone may deal" {
  play(() => {
    tab = finished(["ann", "bo"], 3).open_as("ann")
    expect tab.is_visible("Next up: Walk 2 of 3")
    expect tab.is_visible("In under 1 minute, anyone may deal without waiting.")
    wait(35s)
    expect tab.is_visible("In under 30 seconds, anyone may deal without waiting.")
    wait(30s)
    expect not tab.screen().contains("anyone may deal") and tab.is_visible("Deal now")
  })
}

test "someone who is alone with a computer player isn't told when anyone may deal" {
  play(() => {
    ann = joined("ann")
    id = gathered(ann, [], 3)
    ann.send(Server.lobby.add_bot(id))
    deal_as(ann, id)
    play_out([ann], id)
    tab = ann.open_tab("/walks/{id}")
    expect tab.is_visible("Ready") and not tab.is_visible("Deal now")
    expect not tab.screen().contains("anyone may deal")
  })
}

test "someone who opens an earlier walk later stays on it, however they get there" {
  play(() => {
    first = finished(["ann", "bo"], 3)
    (tab, way) = (first.open_as("ann"), each("link", "back", "back to the break", "reload"))
    if way == "back to the break" { tab.click("Six Tangled Leashes") }
    second = first.go_on()
    wait(3s)
    if way == "link" { tab.click(css(".walk-links a", text: "Walk 1")) } else { tab.back() }

    if way == "reload" { tab.reload() }
    second.make(sample_walk())
    wait(3s)
    _ = second.go_on()
    wait(3s)
    expect tab.address() == "/walks/{first.id}" and not tab.is_visible("Ready")
    expect tab.texts(css(".walk-links a")) == ["Walk 1", "Walk 2", "Walk 3"]
  })
}

test "a hidden tab follows the match too, and says when it's its player's turn" {
  play(() => {
    game = finished(["ann", "bo"], 3)
    tab = game.open_as(game.names[1])
    tab.hide()
    _ = game.go_on()
    wait(15s)
    expect tab.title() == "Your turn · Round the pond"
  })
}
