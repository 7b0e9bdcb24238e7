// Playing a walk, through the page.
import test_tabs { BrowserTab, css }
import server/scenarios { wait }
import ../share/braid { over, under }
import ./main { play }
import ./turns { Game, set_off }

with scenarios, test_tabs

pub fn open_as(game: Game, seat: Int) -> BrowserTab {
  game.players[seat].open_tab("/walks/{game.id}")
}

// Whose leash is drawn last in a row of the braid, and so on top, and where it goes.
fn top_leash(tab: BrowserTab, row: Int) -> (Text?, Text?) {
  leash = css(".braid-row:nth-child({row}) > path:last-of-type")
  (tab.attribute(leash, "class"), tab.attribute(leash, "d"))
}

test "the drawing and the log follow the others' crossings" {
  play(() => {
    game = set_off(["ann", "bo", "cy"])
    tab = open_as(game, 2)
    expect tab.is_visible("Not a tangle in sight, so far.")
    game.make([over(0), under(1)])
    wait(3s)

    expect tab.name_of(css(".park")) == "From left to right: Biscuit, Clover, Alfie, Dot, Echo, Fig"
    expect tab.attribute(css(".trotter.dog-alfie"), "style") is some(style)
      and style.contains("208px")
    expect top_leash(tab, 1) == ("leash dog-alfie", "M80 34C80 12 144 22 144 0")
    expect top_leash(tab, 2) == ("leash dog-clover", "M208 34C208 12 144 22 144 0")
    expect tab.texts(css(".braid-row text")) == ["1", "+1", "2", "−1"]
    expect tab.texts(css(".log li"))
      == ["2. Alfie under Clover by {game.names[1]}", "1. Alfie over Biscuit by {game.names[0]}"]
    expect tab.texts(css("[aria-current=step] .player")) == ["{game.names[2]} (you)"]
  })
}
