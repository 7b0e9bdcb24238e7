import tasks
import test_tabs { css }
import server/scenarios { move_clock, wait }
import ../share/braid { Crossing, over }
import ./account { joined }
import ./helpers { deal_as, dealt, gathered, set_off, shown }
import ./lobby
import ./main { play }
import ./turns

with scenarios

test "a squirrel can only be called by another player, once the turn's time is up" {
  play(() => {
    game = set_off(["ann", "bo"])
    wait(2m)
    game.make([over(0)])  // A late turn still counts, and the next player gets their full time.
    calling = Server.squirrel.call(game.id, 1)
    wait(55s)
    expect game.players[0].send(calling) fails e and e.message == "Their time isn't up yet."
    wait(10s)
    expect game.players[1].send(calling) fails e and e.message.contains("It's your own turn")
    expect joined("mal").send(calling) fails e and e.kind is :not_found
    game.players[0].send(calling)
    expect game.crossings().size == 2 and shown(game.players[1], game.id).squirrel_turns == [1]
  })
}

test "a turn's time comes from the walk's pace, and starts at the deal" with test_tabs {
  play(() => {
    (pace, time) = each(("steady", 10m), ("leisurely", 24h))
    (ann, bo) = (joined("ann"), joined("bo"))
    tab = ann.open_tab("/")
    tab.type(css("select[name=pace]"), pace)
    tab.click("Start a walk")
    id = bo.send(Server.lobby.join(tab.texts(css(".code"))[0]))
    tab.close()
    move_clock(time)
    deal_as(ann, id)
    waiting = if shown(ann, id).seats[1].is_mine { ann } else { bo }
    move_clock(time - 10s)
    expect waiting.send(Server.squirrel.call(id, 0)) fails e and e.message.contains("isn't up")
    move_clock(10s)
    waiting.send(Server.squirrel.call(id, 0))
  })
}

test "squirrels can finish a walk, and may make any crossing" {
  play(() => {
    (ann, bo) = (joined("ann"), joined("bo"))
    var made = List<Crossing>()
    for _ in 0..8 {
      game = dealt([ann, bo], gathered(ann, [bo]))
      for turn in 0..18 {
        move_clock(1m)
        game.players[(turn + 1) % 2].send(Server.squirrel.call(game.id, turn))
      }

      expect shown(ann, game.id).squirrel_turns == List.filled_by(18, turn => turn)
      made.extend(game.crossings())
    }

    expect Set.of(made).size == 10
  })
}

test "when two players call a squirrel just as the third crosses, one crossing is made" {
  play(() => {
    game = set_off(["ann", "bo", "cy"])
    wait(61s)
    simulate(only: [], () => {
      replies = tasks.map_index(3, seat => {
        if seat == 0 {
          return game.players[0].post_call(Server.turns.cross(game.id, 0, 0, :over))
        }

        game.players[seat].post_call(Server.squirrel.call(game.id, 0))
      })

      expect replies.count(reply => reply.contains("The dogs have moved")) == 2
      expect game.crossings().size == 1
    })
  })
}

test "the page offers a squirrel when the time is up, and the log says so" with test_tabs {
  play(() => {
    game = set_off(["ann", "bo"])
    (slow, waiting) = (game.open_as(game.names[0]), game.open_as(game.names[1]))
    expect not waiting.is_visible("Squirrel!")
    wait(25s)
    expect slow.is_visible("This turn has under 40 seconds left.")
    wait(40s)
    expect not slow.is_visible("Squirrel!") and slow.has_text(css(".clock"), "Your time is up")
    waiting.click("Squirrel!")
    expect waiting.has_text(css(".log li"), "by a squirrel, for {game.names[0]}")
    expect waiting.is_visible("Your turn")
  })
}
