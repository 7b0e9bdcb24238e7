// Playing a walk, through the page.
import test_tabs { BrowserTab, css }
import server/scenarios { wait }
import ../share/braid { over, sample_count, sample_walk, under }
import ./helpers { set_off, shown }
import ./main { play }
import ./score_helpers { with_minus }

with scenarios, test_tabs

// Whose leash is drawn last in a row of the braid, and so on top, and where it goes.
fn top_leash(tab: BrowserTab, row: Int) -> (Text?, Text?) {
  leash = css(".braid-row:nth-child({row}) > path:last-of-type")
  (tab.attribute(leash, "class"), tab.attribute(leash, "d"))
}

test "the drawing and the log follow the others' crossings" {
  play(() => {
    game = set_off(["ann", "bo", "cy"])
    tab = game.open_as(game.names[2])
    expect tab.is_visible("Not a tangle in sight, so far.")
    game.make([over(0), under(1)])
    wait(3s)

    expect tab.name_of(css(".park")) == "From left to right: Biscuit, Clover, Alfie, Dot, Echo, Fig"
    expect tab.attribute(css(".trotter.dog-alfie"), "style") is some(style)
      and style.contains("208px")
    expect top_leash(tab, 1) == ("leash dog-alfie", "M80 42C80 26 144 16 144 0")
    expect top_leash(tab, 2) == ("leash dog-clover", "M208 42C208 26 144 16 144 0")
    expect tab.texts(css(".braid-row text")) == ["1", "+1", "2", "−1"]
    expect tab.texts(css(".log li"))
      == ["2. Alfie under Clover by {game.names[1]}", "1. Alfie over Biscuit by {game.names[0]}"]
    expect tab.texts(css("[aria-current=step] .player")) == ["{game.names[2]} (you)"]
  })
}

test "a player picks a crossing, sees what it would do, and makes it" {
  play(() => {
    game = set_off(["ann", "bo"])
    (first, second) = (game.open_as(game.names[0]), game.open_as(game.names[1]))
    expect first.title() == "Your turn · Round the pond" and second.title() == "Round the pond"
    expect second.is_visible("{game.names[0]} is choosing")
    expect second.count(css(".choices button:disabled")) == 10
    on_top = ["over", "under"].map(way => css("[aria-label='Dot {way} Echo'] path:last-child"))
    expect on_top.map(leash => first.attribute(leash, "class") else "") == ["dog-dot", "dog-echo"]
    first.click("Alfie over Biscuit")
    first.click("Clover under Dot")
    expect first.is_visible("Their count goes from 0 to −1.") and game.crossings().is_empty()
    first.click("Cross them")
    expect game.crossings() == [under(2)] and not first.is_visible("Cross them")

    wait(3s)
    expect second.is_visible("Your turn") and second.is_visible("Crossing 2 of 18")
    expect second.is_disabled("Dot over Clover")
      and second.count(css(".choices button:disabled")) == 1
    second.click("Dot under Clover")
    expect second.is_visible("Their count goes from −1 to −2.")
  })
}

test "a tab in the background says when it's that player's turn" {
  play(() => {
    game = set_off(["ann", "bo"])
    tab = game.open_as(game.names[1])
    tab.hide()
    game.make([over(0)])
    wait(15s)
    expect tab.title() == "Your turn · Round the pond"
  })
}

test "a crossing is made once, whatever the network does" {
  play(() => {
    game = set_off(["ann", "bo"])
    tab = game.open_as(game.names[0])
    tab.click("Echo over Fig")
    tab.set_network(each(:lost_request(1), :lost_reply(1), :repeat(5s)))
    tab.click("Cross them")
    wait(45s)
    expect game.crossings() == [over(4)]
    expect tab.is_visible("Crossing 2 of 18") and not tab.has_text(css("body"), "have moved")
  })
}

test "a player whose other device has taken the turn is told that the dogs have moved" {
  play(() => {
    game = set_off(["ann", "bo"])
    tab = game.open_as(game.names[0])
    tab.click("Echo over Fig")
    tab.set_network(:late_request(1s))
    tab.click("Cross them")
    game.make([over(3), over(0)])
    wait(5s)
    expect tab.has_text(css("body"), "The dogs have moved since you looked.")
    expect game.crossings() == [over(3), over(0)] and not tab.is_visible("Cross them")
  })
}

test "each player sees what their own pairs are worth, and can cover them up" {
  play(() => {
    game = set_off(["ann", "bo", "cy", "di", "ed", "flo"])
    game.make(sample_walk()[..17])
    for seat, player in game.players {
      hand = shown(player, game.id).seats[seat].hand else never

      // Biscuit and Fig don't cross until the eighteenth.
      [entwined, apart] = [hand.entwine, hand.apart].map(pair => {
        if pair.title() == "Biscuit & Fig" { 0 } else { sample_count(pair.first, pair.second) }
      }) else never

      (gain, loss, tab) = (entwined.abs(), apart.abs(), game.open_as(game.names[seat]))
      winding = ["“Under” winds tighter", "Either way starts it", "“Over” winds tighter"]
      unwinding = ["“Over” unwinds them", "Free of each other", "“Under” unwinds them"]
      expect tab.texts(css(".hint"))
        == [winding[entwined.clamp(-1, 1) + 1], unwinding[apart.clamp(-1, 1) + 1]]
      expect tab.texts(css(".goal p")) == [hand.entwine.title(), hand.apart.title()]
      expect tab.texts(css(".points"))
        == [if gain > 0 { "+{gain}" } else { "0" }, with_minus(-loss)]
      expect tab.is_visible("If the walk ended now, you'd score {with_minus(gain - loss)}.")
      expect tab.name_of(css(".count.entwine")).starts_with(hand.entwine.title())
      expect tab.name_of(css(".count.apart")).starts_with(hand.apart.title())
      tab.click("Cover")
      expect tab.count(css(".entwine, .apart, .score")) == 0
    }
  })
}

test "the chart has every pair's count, and traces the pair that's pressed" {
  play(() => {
    game = set_off(["ann", "bo"])
    game.make(sample_walk()[..17])
    tab = game.open_as(game.names[0])
    expect tab.texts(css(".chart > *")).join(" ")
      == [
        "Biscuit +3",
        "Clover −2 0",
        "Dot −1 −1 −1",
        "Echo −1 −1 +1 +2",
        "Fig +1 0 +1 0 −2",
        " Alfie Biscuit Clover Dot Echo",
      ].join(" ")

    tab.click("Alfie & Clover: −2")
    expect tab.texts(css(".trotter .faded text")) == ["Biscuit", "Dot", "Echo", "Fig"]
    tab.click("Alfie & Clover: −2")
    expect tab.count(css(".faded")) == 0
  })
}

test "the other dogs fade for a crossing that's picked, or for a pair that's pressed after it" {
  play(() => {
    game = set_off(["ann", "bo"])
    (tab, faded) = (game.open_as(game.names[0]), css(".trotter .faded text"))
    tab.click("Clover over Dot")
    expect tab.texts(faded) == ["Alfie", "Biscuit", "Echo", "Fig"]
    tab.click("Echo & Fig: 0")
    expect tab.texts(faded) == ["Alfie", "Biscuit", "Clover", "Dot"]
    expect tab.is_visible("Cross them")
    tab.click("Alfie under Biscuit")
    expect tab.texts(faded) == ["Clover", "Dot", "Echo", "Fig"]
    tab.click("Cross them")
    expect tab.count(css(".faded")) == 0
    expect tab.is_visible("The last crossing was Alfie under Biscuit.")
  })
}
