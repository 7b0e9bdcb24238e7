import server/scenarios { move_clock }
import ../share/braid { sample_walk }
import ./account { joined }
import ./helpers { Game, dealt, gathered, set_off, shown }
import ./lobby
import ./main { play }
import ./rematch
import ./score_helpers { crossings_for, play_for }

with scenarios

// Each player's tally on that walk's screen, in the order of their names.
fn board(game: Game) -> List<Tally> {
  tallies = shown(game.players[0], game.id).scoreboard?.tallies else never
  game.names.sorted().map(name => tallies[game.names.find(name) else never])
}

fn progress_of(game: Game) -> Progress? { shown(game.players[0], game.id).scoreboard?.progress }

test "every walk of a match has the current totals, to which a walk in play adds nothing" {
  play(() => {
    first = set_off(["ann", "bo", "cy"], 3)
    expect board(first) == List.filled(3, Tally { scores: [], total: 0, wins: 0, place: 1 })
    second = play_for(first, [[5, 1, -1], [-2, 1, 0]])[1]
    third = second.go_on()
    for crossing in crossings_for(third, [1, 2, 2]) {
      expect board(third).map(tally => tally.total) == [3, 2, -1]
      expect progress_of(third) == :under_way
      third.make([crossing])
    }

    for game in [first, second, third] {
      expect board(game) == [
        Tally { scores: [5, -2, 1], total: 4, wins: 1, place: 2 },
        Tally { scores: [1, 1, 2], total: 4, wins: 2, place: 1 },
        Tally { scores: [-1, 0, 2], total: 1, wins: 1, place: 3 },
      ]
      expect progress_of(game) == :played_out
      expect shown(game.players[1], game.id).scoreboard?.walk_ids == [first.id, second.id, third.id]
    }
  })
}

test "a match that was called off keeps its finished walks' scores" {
  play(() => {
    first = play_for(set_off(["ann", "bo"], 3), [[-1, 2]])[0]
    expect progress_of(first) == :under_way
    second = first.go_on()
    second.make(sample_walk()[..if second.names[0] == "bo" { 16 } else { 17 }])
    move_clock(48h)
    second.player("ann").send(Server.lobby.call_off(second.id))
    expect progress_of(first) == :called_off and board(first).map(it => it.total) == [-1, 2]
    expect shown(first.players[0], first.id).scoreboard?.walk_ids == [first.id]
  })
}

test "the same friends' rematch starts from zero, and leaves the last one's totals alone" {
  play(() => {
    last = play_for(set_off(["ann", "bo"], 2), [[2, 0], [1, 0]])[1]
    ids = last.players.map(player => player.send(Server.rematch.walk_again(last.id)))
    rematch = play_for(dealt(last.players, ids[0]), [[0, 1]])[0]
    expect board(last).map(it => it.total) == [3, 0]
      and board(rematch).map(it => it.total) == [0, 1]
  })
}

test "a single walk has no scoreboard, and nor has a lobby" {
  play(() => {
    expect progress_of(set_off(["ann", "bo"])) is none
    cy = joined("cy")
    expect shown(cy, gathered(cy, [], 2)).scoreboard is none
  })
}
