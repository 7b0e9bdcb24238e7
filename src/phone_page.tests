// How the screens fit a phone.
import test_tabs { css }
import server/scenarios { move_clock }
import ../share/braid { sample_walk }
import ./account { joined }
import ./game_page { open_as }
import ./lobby { gathered }
import ./main { play }
import ./rematch
import ./squirrel
import ./turns { dealt, set_off }

with scenarios, test_tabs

test "a phone shows whose turn a squirrel took" {
  play(() => {
    game = set_off(["annabel", "bernard"])
    move_clock(1m)
    game.players[1].send(Server.squirrel.call(game.id, 0))
    tab = open_as(game, 0)
    tab.resize(360, 740)
    expect not tab.overflows_horizontally(css(".maker"))
  })
}

test "the offer of a next walk fits a phone, even with a long name" {
  play(() => {
    (ann, bo) = (joined("ann"), joined("bo", shown_as: "Mohammed Abdulrahman Al-Mansur"))
    game = dealt([ann, bo], gathered(ann, [bo]))
    game.make(sample_walk())
    _ = bo.send(Server.rematch.walk_again(game.id))
    tab = ann.open_tab("/walks/{game.id}")
    tab.resize(360, 740)
    expect not tab.overflows_horizontally(css("html"))
  })
}
