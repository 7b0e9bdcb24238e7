// A match, through the page.
import test_tabs { BrowserTab, css }
import server/scenarios { move_clock, wait }
import ../share/braid { over, sample_walk }
import ./breaks { match_of }
import ./game_page { open_as }
import ./main { play }
import ./scoreboard { play_for }
import ./turns { Game }

with scenarios, test_tabs

fn open_for(game: Game, name: Str) -> BrowserTab { game.player(name).open_tab("/walks/{game.id}") }

// The scoreboard's rows, from the top.
fn rows(tab: BrowserTab) -> List<Text> {
  List.filled_by(
    tab.count(css(".scoreboard tbody tr")),
    row => tab.texts(css(".scoreboard tbody tr:nth-child({row + 1}) td")).join(" | "),
  )
}

test "each walk shows its number and the current scoreboard, and the last says who won the match" {
  play(() => {
    games = play_for(match_of(3, ["ann", "bo", "cy"]), [[5, 1, -1], [-2, 1, 0]])
    third = games[1].go_on()
    tab = open_for(third, "cy")
    expect tab.is_visible("Walk 3 of 3") and tab.count(css(".match-verdict")) == 0
    expect tab.texts(css(".scoreboard th")) == ["Place", "Player", "Walk 1", "Walk 2", "Total"]
    expect rows(tab) == [
      "1st | ann 1 won | 5 | −2 | 3",
      "2nd | bo 1 won | 1 | 1 | 2",
      "3rd | cy 0 won | −1 | 0 | −1",
    ]

    _ = play_for(third, [[1, 2, 2]])
    wait(3s)
    for number in [3, 1, 2] {
      tab.click(css(".walk-links a", text: "Walk {number}"))
      expect tab.is_visible("Walk {number} of 3")
      expect tab.texts(css(".match-verdict")) == ["bo wins the match!"]
      expect rows(tab) == [
        "1st | bo 2 won | 1 | 1 | 2 | 4",
        "2nd | ann 1 won | 5 | −2 | 1 | 4",
        "3rd | cy 1 won | −1 | 0 | 2 | 1",
      ]
    }

    expect tab.texts(css("main h2"))[..2] == ["bo wins the match!", "This walk: bo wins!"]
    expect open_for(third, "bo").is_visible("You win the match!")
  })
}

test "players who are level on totals and on walks won both win the match" {
  play(() => {
    last = play_for(match_of(2, ["ann", "bo", "cy"]), [[2, 0, 1], [0, 2, 0]])[1]
    tab = open_for(last, "cy")
    winners = last.names.filter(name => name != "cy")
    expect tab.texts(css(".match-verdict")) == ["{winners.join(" and ")} win the match!"]
    expect tab.texts(css(".scoreboard .badge")) == ["1st", "1st", "3rd"]
    expect rows(tab)[2] == "3rd | cy 0 won | 1 | 0 | 1"
  })
}

test "a match that's called off says so, and has no winner" {
  play(() => {
    first = play_for(match_of(3, ["ann", "bo"]), [[0, 2]])[0]
    second = first.go_on()
    if second.names[0] != "bo" { second.make([over(0)]) }
    move_clock(48h)
    host = open_for(second, "ann")
    host.click("Call off")
    expect host.is_visible("Call off this match?")
    host.click("Call it off")

    tab = open_for(first, "bo")
    expect tab.is_visible("This match was called off, with no winner.")
    expect tab.count(css(".match-verdict, .scoreboard .success")) == 0
    expect rows(tab) == ["1st | bo 1 won | 2 | 2", "2nd | ann 0 won | 0 | 0"]
    expect tab.texts(css(".walk-links a")) == ["Walk 1"] and tab.is_visible("Walk again")
  })
}

test "a single walk has no number and no scoreboard" {
  play(() => {
    game = match_of(1, ["ann", "bo"])
    game.make(sample_walk()[..each(0, 18)])
    expect open_as(game, 0).count(css(".scoreboard, .walk-number")) == 0
  })
}
