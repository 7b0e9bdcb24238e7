// The rules, as the page gives them.
import test_tabs { css, open_tab }
import server/scenarios
import ./account { joined }
import ./main { play }

with scenarios, test_tabs

test "visitors and players can both read the rules" {
  play(() => {
    expect open_tab("/").has_text(css("main"), "Get two secret pairs.")
    tab = joined("ann").open_tab("/")
    tab.click("How to play")
    expect tab.has_text(css("dialog"), "Get two secret pairs.")
    tab.click("Got it")
    expect tab.count(css("dialog")) == 0
  })
}

test "the rules say how a match goes and who wins it" {
  play(() => {
    (visitor, player) = (open_tab("/"), joined("ann").open_tab("/"))
    player.click("How to play")
    for words in ["Play a match", "two to six walks", "The highest total wins.", "won more walks"] {
      expect visitor.has_text(css("main"), words) and player.has_text(css("dialog"), words)
    }
  })
}
