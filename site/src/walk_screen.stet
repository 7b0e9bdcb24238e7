// One walk, from its lobby to its result.
import router
import tab
import widgets/dialog
import ../../src/walks { ShownWalk }
import ./game_view { FinishedGame, Game }
import ./layout { Shell }
import ./lobby_view { Lobby }
import ./wording { length_title, walk_number }
import ../../src/lobby

view WalkScreen(id: Text) at "/walks/{id}" in Shell {
  live walk = await Server.walks.show(id)

  // A hidden tab doesn't follow changes, but its title should still say when it's this player's
  // turn.
  task watch_while_hidden {
    run while not tab.visible and (@walk.stage != :finished or @walk.is_in_break)

    loop {
      await sleep(10s)
      Server.refresh()
    }
  }

  // Whoever was here before the match went on goes with it. Someone who looks back later stays.
  var came_before_next = @walk.next_id is none

  task follow_the_match {
    run while @came_before_next and @walk.next_id is not none

    if @walk.scoreboard?.walk_ids.last() is some(latest) { router.push("/walks/{latest}") }
  }

  is_my_turn = @walk.seats.any(seat => seat.is_mine and seat.is_next)

  <title>
    {if is_my_turn { "Your turn · {@walk.title}" } else { @walk.title }}
  </title>
  <main class="flow">
    <div class="row">
      <hgroup>
        <h1>{@walk.title}</h1>
        if @walk.stage == :gathering {
          <p>{length_title(@walk.length)}</p>
          <p>{@walk.pace.title}</p>
        } else if @walk.length > 1 {
          <p class="walk-number">{walk_number(@walk.number, @walk.length)}</p>
        }
      </hgroup>
      if @walk.may_call_off { <CallOffButton walk={@walk}/> }
    </div>
    match @walk.stage {
      :gathering => <Lobby walk={@walk}/>
      :walking => <Game walk={@walk}/>
      :finished => <FinishedGame walk={@walk}/>
    }
  </main>
}

view CallOffButton(walk: ShownWalk) {
  <button
    class="ghost small end"
    on.click={
      (question, detail) = if walk.length == 1 {
        ("Call off this walk?", "It's removed for everyone, and nobody's pairs are shown.")
      } else {
        (
          "Call off this match?",
          "It ends with no winner. Finished walks stay, and any other is removed without showing its pairs.",
        )
      }

      if await dialog.confirm(question, detail, accept: "Call it off", is_destructive: true) {
        await Server.lobby.call_off(walk.id)
        router.push("/")
      }
    }
  >
    "Call off"
  </button>
}
