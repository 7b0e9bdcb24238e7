// The end of a walk, through the page.
import test_tabs { BrowserTab, css }
import server/scenarios { wait }
import ../share/braid { sample_walk }
import ./helpers { finished, set_off, shown }
import ./main { play }
import ./score_helpers { play_for, sample_scores, sample_twists, with_minus }

with scenarios, test_tabs

test "the last crossing shows everyone's pairs and scores, best first" {
  play(() => {
    game = set_off(["ann", "bo", "cy", "di", "ed", "flo"][..each(2..=6)])
    game.make(sample_walk()[..17])
    tab = game.open_as(game.names[0])
    expect tab.count(css(".revealed")) == 0
    game.make(sample_walk()[17..])
    wait(3s)

    (seats, scores) = (shown(game.players[0], game.id).seats, sample_scores(game))
    best_first = scores.sorted().reversed()
    for row, seat in List.filled_by(seats.size, i => i).sorted_by(it => -scores[it]) {
      hand = seats[seat].hand else never
      gain = if sample_twists(hand.entwine) > 0 { "+{sample_twists(hand.entwine)}" } else { "0" }
      expect tab.texts(css(".standings > :nth-child({row + 1}) :is(.place, h3, .total, .revealed)"))
        == [
          "{(best_first.find(scores[seat]) else never) + 1}",
          game.names[seat],
          with_minus(scores[seat]),
          "Entwine {hand.entwine.title()} {gain}",
          "Keep apart {hand.apart.title()} {with_minus(-sample_twists(hand.apart))}",
        ]
    }

    loser = game.open_as(game.names[scores.find(best_first[seats.size - 1]) else never])
    for seat, name in game.names {
      expect loser.has_text(css(".verdict"), name) == (scores[seat] == best_first[0])
    }

    expect tab.count(css(".choices")) == 0
  })
}

test "the verdict names every winner" {
  play(() => {
    scores: List<Int> = each([0, 0, 1], [1, 0, 0], [1, 1, 0], [1, 1, 1])
    game = play_for(set_off(["ann", "bo", "cy"]), [scores])[0]
    winners = game.names.filter(name => scores[["ann", "bo", "cy"].find(name) else never] == 1)
    expected = match winners {
      ["cy"] => "You win!"
      [one] => "{one} wins!"
      [one, two] => "{one} and {two} share the win!"
      else => "{winners[0]}, {winners[1]} and {winners[2]} share the win!"
    }

    expect game.open_as("cy").texts(css(".verdict")) == [expected]
  })
}

test "a finished walk can be wound back and replayed, which leaves its result alone" {
  play(() => {
    game = finished(["ann", "bo"])
    tab = game.open_as(game.names[0])
    result = tab.texts(css(".standings"))
    tab.type("Crossings shown", "2")
    expect tab.count(css(".braid-row")) == 2 and tab.is_visible("Alfie & Biscuit: +2")
    expect tab.texts(css(".standings")) == result
    tab.click("Replay")
    expect tab.count(css(".braid-row")) == 0
    wait(20s)
    expect tab.count(css(".braid-row")) == 18 and tab.is_visible("Replay")
  })
}

fn expect_replayed_to(tab: BrowserTab, made: Int) {
  expect tab.has_text(css(".prompt"), "After {made} of 18 crossings")
  expect tab.count(css(".braid-row")) == made and tab.count(css(".log li")) == made
}

test "a replay stays where it's stopped, by its button or by the slider" {
  play(() => {
    game = finished(["ann", "bo"])
    tab = game.open_as(game.names[0])
    tab.click("Replay")
    wait(3s)
    tab.click("Stop")
    wait(20s)
    expect_replayed_to(tab, 3)

    tab.click("Replay")
    expect_replayed_to(tab, 0)
    wait(2s)
    tab.type("Crossings shown", "10")
    wait(20s)
    expect_replayed_to(tab, 10)
  })
}
