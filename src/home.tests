import test_tabs { css, open_tab }
import server/scenarios { wait }
import ../share/braid { over, sample_walk }
import ./account { join_by_form, joined }
import ./breaks
import ./helpers { dealt, finished, gathered, set_off }
import ./lobby
import ./main { play }
import ./score_helpers { play_for, sample_scores, with_minus }

test "a newcomer's walks are listed newest first, until they sign out" with scenarios, test_tabs {
  play(() => {
    tab = open_tab("/")
    join_by_form(tab, "ann")
    expect tab.has_text(css(".empty"), "The dogs are waiting by the door")
    for title in ["Round the pond", "Up the hill"] {
      tab.type("Name of the walk", title)
      tab.click("Start a walk")
      tab.visit("/")
    }

    expect tab.texts(css(".open-walk h3")) == ["Up the hill", "Round the pond"]
    tab.click("Your account")
    tab.click("Sign out")
    expect tab.is_visible("Sign in") and not tab.is_visible("Up the hill")
  })
}

test "a walk that's waiting for a player comes first in their list" with scenarios, test_tabs {
  play(() => {
    game = set_off(["ann", "bo"])
    _ = gathered(game.players[1], [])
    tab = game.players[1].open_tab("/")
    progress = css(".open-walk .row > *")
    expect tab.texts(progress) == ["Gathering", "{game.names[0]}'s turn", "0 of 18 crossings"]
    game.make([over(0)])
    wait(3s)
    expect tab.texts(progress) == ["Your turn", "1 of 18 crossings", "Gathering"]
    expect tab.count(css(".open-walk:first-child .portrait:first-child .dog-biscuit")) == 1
  })
}

test "a finished walk moves to each player's record, with their own place and score"
    with scenarios, test_tabs {
  play(() => {
    game = finished(["ann", "bo", "cy", "di"])
    scores = sample_scores(game)
    for seat, player in game.players {
      tab = player.open_tab("/")
      (score, ahead) = (with_minus(scores[seat]), scores.count(other => other > scores[seat]))
      rivals = game.names.filter(name => name != game.names[seat]).join(", ")
      expect tab.count(css(".open-walk")) == 0
      expect tab.texts(css(".stats dd")) == ["1", if ahead == 0 { "1" } else { "0" }, score]
      expect tab.texts(css("td"))[..4]
        == ["Round the pond", rivals, ["1st", "2nd", "3rd", "4th"][ahead], score]
    }

    expect joined("mal").send(Server.home.past_walks()).is_empty()
  })
}

test "a record adds up several walks, and lists the latest to end first" with scenarios, test_tabs {
  play(() => {
    (ann, bo) = (joined("ann"), joined("bo"))
    games = List.filled_by(5, _ => dealt([ann, bo], gathered(ann, [bo])))
    var scores = List<Int>(), wins = 0
    for game in reverse games {
      game.make(sample_walk())
      wait(1m)
      both = sample_scores(game)
      scores.insert(0, both[game.names.find("ann") else never])
      if both.max() == scores[0] { wins += 1 }
    }

    tab = ann.open_tab("/")
    expect tab.texts(css(".stats dd")) == ["5", "{wins}", with_minus(scores.max() else never)]
    expect tab.texts(css("td:nth-child(4)")) == scores.map(with_minus)
    expect tab.attribute(css("tbody tr:first-child a"), "href") == "/walks/{games[0].id}"
  })
}

test "a record can be sorted by whom each walk was against" with scenarios, test_tabs {
  play(() => {
    ann = joined("Ann")
    for rival in ["Cy", "Di", "Bo"].map(name => joined(name)) {
      dealt([ann, rival], gathered(ann, [rival])).make(sample_walk())
      wait(1m)
    }

    (tab, against) = (ann.open_tab("/"), css("td:nth-child(2)"))
    expect tab.texts(against) == ["Bo", "Di", "Cy"]
    tab.click(css("th button", text: "Against"))
    expect tab.texts(against) == ["Bo", "Cy", "Di"]
    tab.click(css("th button", text: "Against"))
    expect tab.texts(against) == ["Di", "Cy", "Bo"]
  })
}

test "a record has the last hundred walks to end, and an older one still opens"
    with scenarios, test_tabs {
  set_time_limit(5m)
  play(() => {
    (ann, bo) = (joined("ann"), joined("bo"))

    // The first to start is the last to end, so it's the second that drops off the record.
    slow = dealt([ann, bo], gathered(ann, [bo]))
    var latest_first = List<Text>()
    for _ in 0..100 {
      game = dealt([ann, bo], gathered(ann, [bo]))
      game.make(sample_walk())
      latest_first.insert(0, game.id)
      wait(1s)
    }

    expect ann.send(Server.home.past_walks()).map(walk => walk.id) == latest_first
    slow.make(sample_walk())
    expect ann.send(Server.home.past_walks()).map(walk => walk.id) == [slow.id] + latest_first[..99]

    tab = bo.open_tab("/")
    expect tab.is_visible("Your last 100 walks") and tab.texts(css(".stats dd"))[0] == "100"
    tab.visit("/walks/{latest_first[99]}")
    expect tab.texts(css(".standings h3")).sorted() == ["ann", "bo"]
  })
}

test "a match is listed once, and its break waits for a player until they're ready"
    with scenarios, test_tabs {
  play(() => {
    game = set_off(["ann", "bo"], 3)
    (bo, first) = (game.player("bo"), css(".open-walk:first-child :is(.walk-number, .badge)"))
    game.make(sample_walk())
    _ = gathered(bo, [])
    tab = bo.open_tab("/")
    expect tab.texts(first) == ["Walk 1 of 3", "Are you ready?"]
    bo.send(Server.breaks.ready(game.id))
    wait(3s)
    expect tab.texts(css(".open-walk .badge")) == ["Gathering", "Waiting for the others"]
    second = game.go_on()
    if second.names[0] != "bo" { second.make([over(0)]) }
    wait(3s)
    expect tab.texts(first) == ["Walk 2 of 3", "Your turn"] and tab.count(css(".open-walk")) == 2
  })
}

test "a record marks a match's walks, and counts the match for each who won it"
    with scenarios, test_tabs {
  play(() => {
    is_shared = each(false, true)
    walks: List<List<Int>> = if is_shared {
      [[2, 0, 1], [0, 2, 0]]
    } else {
      [[5, 1, -1], [-2, 1, 0], [1, 2, 2]]
    }

    stats = if is_shared {
      ["2 1 1 2", "2 1 1 2", "2 0 0 1"]
    } else {
      ["3 1 0 5", "3 2 1 2", "3 1 0 2"]
    }

    games = play_for(set_off(["ann", "bo", "cy"], walks.size), walks)
    for i, name in ["ann", "bo", "cy"] {
      tab = games[0].player(name).open_tab("/")
      expect tab.texts(css(".stats dt")) == ["Finished", "Won", "Matches won", "Best score"]
      expect tab.texts(css(".stats dd")).join(" ") == stats[i]
      expect tab.texts(css("td .walk-number"))
        == List.filled_by(walks.size, row => "Walk {walks.size - row} of {walks.size}")
    }
  })
}

test "nobody has won a match that's unfinished or was called off, or a single walk" with scenarios {
  play(() => {
    first = play_for(set_off(["ann", "bo"], 2), [[0, 2]])[0]
    (ann, bo) = (first.player("ann"), first.player("bo"))
    _ = play_for(dealt([ann, bo], gathered(ann, [bo])), [[0, 2]])
    expect bo.send(Server.home.past_walks()).map(walk => walk.won_match) == [false, false]
    second = first.go_on()
    if second.names[0] != "bo" { second.make([over(0)]) }
    scenarios.move_clock(48h)
    ann.send(Server.lobby.call_off(second.id))
    for player in [ann, bo] {
      expect player.send(Server.home.past_walks()).map(walk => walk.won_match) == [false, false]
    }
  })
}

test "a match counts by all its walks, for as long as the record has its last" with scenarios {
  set_time_limit(5m)
  play(() => {
    last = play_for(set_off(["ann", "bo"], 2), [[3, 0], [0, 1]])[1]
    (ann, bo) = (last.player("ann"), last.player("bo"))
    for later in 1..=100 {
      dealt([ann, bo], gathered(ann, [bo])).make(sample_walk())
      if later < 99 { continue }
      won = [ann, bo].map(player => player.send(Server.home.past_walks()).count(it => it.won_match))
      expect won == if later == 99 { [1, 0] } else { [0, 0] }
    }
  })
}
