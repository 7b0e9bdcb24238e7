// These tests break each rule in `State.rules` on purpose. The mutations never do, so nothing else
// would notice if a rule were weakened or removed.
import ../share/braid { Crossing, over }
import ../share/dogs { Pair }
import ./walk { Players }

// Returns the rule that `user_id` would break by making this edit, or "" if it's allowed.
fn broken_rule(
  before: State,
  user_id: Str,
  later: Duration = 0s,
  make_edit: fn(edit State),
) -> Text {
  var after = copy before, tx = saved_state.fake_tx(user_id, Moment.epoch() + later)
  make_edit(edit after)
  saved_state.run_rules(before, after, edit tx)
  if tx.broken_rule is some(rule) { "{rule.text()}" } else { "" }
}

test "a name has up to 30 characters" {
  expect UserName.of("é".repeat(30)) is not none
  expect UserName.of("a".repeat(31)) is none and UserName.of(" ") is none
}

test "nobody can set someone else's name" {
  expect broken_rule(State {}, "ann", db => db.names.put("ann", "Ann")) == ""
  expect broken_rule(State {}, "bo", db => db.names.put("ann", "Ann"))
    == "nobody can set someone else's name"
}

// Ann is the host of the walk "w", and Bo has joined it.
fn gathering() -> State {
  var db = State {}
  db.walks.insert("w", Walk {
    title: "Pond",
    host_id: "ann",
    code: "A",
    players: ["ann", "bo"],
    moved_at: Moment.epoch(),
  })

  db
}

fn broken_by_walk(before: State, user_id: Str, make_edit: fn(edit Walk)) -> Text {
  broken_rule(before, user_id, db => { _ = db.walks.update("w", make_edit) })
}

test "a walk's host is whoever started it" {
  rule = "a walk's host is whoever started it"
  expect broken_by_walk(gathering(), "bo", walk => { walk.host_id = "bo" }) == rule
  for_cy = Walk {
    title: "Hill",
    host_id: "cy",
    code: "B",
    players: ["bo"],
    moved_at: Moment.epoch(),
  }

  expect broken_rule(State {}, "bo", db => db.walks.put("x", for_cy)) == rule
}

test "nobody is put in a walk by someone else" {
  expect broken_by_walk(gathering(), "cy", walk => { walk.players = ["ann", "bo", "cy"] }) == ""
  expect broken_by_walk(gathering(), "ann", walk => { walk.players = ["ann", "bo", "cy"] })
    == "nobody is put in a walk by someone else"
}

test "only the host removes others or calls a walk off" {
  rule = "only the host removes others or calls a walk off"
  expect broken_by_walk(gathering(), each("ann", "bo"), walk => { walk.players = ["ann"] }) == ""
  expect broken_by_walk(gathering(), "bo", walk => { walk.players = ["bo"] }) == rule
  expect broken_rule(gathering(), "bo", db => db.walks.remove("w")) == rule
}

test "a host stays on their walk" {
  rule = "a host stays on their walk"
  expect broken_by_walk(gathering(), "ann", walk => { walk.players = ["bo"] }) == rule
  deserted = Walk { ..gathering().walks.get("w") else never, players: [] }
  expect broken_rule(State {}, "ann", db => db.walks.put("w", deserted)) == rule
}

test "a stranger changes a walk only by joining it" {
  rule = "a stranger changes a walk only by joining it"
  (db, stranger) = (if each(true, false) { gathering() } else { dealt() }, each("cy", ""))
  expect broken_by_walk(db, "ann", walk => { walk.title = "Hill" }) == ""
  expect broken_by_walk(db, stranger, walk => { walk.title = "Hill" }) == rule
  expect broken_by_walk(db, stranger, walk => { walk.code = "B" }) == rule
  expect broken_by_walk(gathering(), "cy", walk => { walk.players = ["cy", "ann", "bo"] }) == rule
  expect broken_by_walk(gathering(), "cy", walk => {
    walk.players = ["ann", "bo", "cy"]
    walk.title = "Cy's pond"
  }) == rule
}

fn broken_by_new_code(user_id: Str, remaining: Players) -> Text {
  var db = gathering()
  _ = db.walks.update("w", walk => { walk.players = ["ann", "bo", "gizmo"] })
  broken_by_walk(db, user_id, walk => {
    walk.players = remaining
    walk.code = "B"
  })
}

test "a code only changes when a person is removed" {
  rule = "a code only changes when a person is removed"
  expect broken_by_new_code("ann", ["ann", "gizmo"]) == ""
  expect broken_by_new_code("ann", ["ann", "bo"]) == rule
  expect broken_by_new_code("bo", ["ann", "gizmo"]) == rule
  expect broken_by_new_code(each("ann", "bo"), ["ann", "bo", "gizmo"]) == rule
}

// No two seats have a pair in common.
fn sample_hand(seat: Int) -> Hand {
  Hand { entwine: dogs.all_pairs()[2 * seat], apart: dogs.all_pairs()[2 * seat + 1] }
}

fn deal(edit db: State) {
  _ = db.walks.update("w", walk => { walk.is_dealt = true })
  for seat, player in db.walks.get("w")?.players else [] {
    db.hands.put(("w", player), Private(player, sample_hand(seat)))
  }
}

fn dealt() -> State {
  var db = gathering()
  deal(edit db)
  db
}

test "only the host deals, and that fixes the players" {
  rule = "only the host deals, and that fixes the players"
  expect broken_rule(gathering(), "ann", deal) == ""
  expect broken_rule(gathering(), "bo", deal) == rule
  expect broken_by_walk(dealt(), "ann", walk => { walk.is_dealt = false }) == rule
  expect broken_by_walk(dealt(), "ann", walk => { walk.players = ["bo", "ann"] }) == rule
  expect broken_by_walk(dealt(), "cy", walk => { walk.players = ["ann", "bo", "cy"] }) == rule
}

test "pairs come with the deal, and never change" {
  rule = "pairs come with the deal, and never change"
  easier = Private("ann", Hand { entwine: Pair(:echo, :fig), apart: Pair(:alfie, :fig) })
  expect broken_rule(gathering(), "ann", db => db.hands.put(("w", "ann"), easier)) == rule
  expect broken_rule(dealt(), "ann", db => db.hands.put(("w", "ann"), easier)) == rule
  expect broken_rule(dealt(), "ann", db => db.hands.remove(("w", "bo"))) == rule
}

test "a walk that's called off takes its pairs with it" {
  (cleared, rule) = each((2, ""), (1, "a walk that's called off takes its pairs with it"))
  expect broken_rule(dealt(), "ann", db => {
    for player in ["ann", "bo"][..cleared] { db.hands.remove(("w", player)) }
    db.walks.remove("w")
  }) == rule
}

fn after(crossings: List<Crossing>) -> State {
  var db = dealt()
  _ = db.walks.update("w", walk => { walk.crossings = crossings })
  db
}

test "a crossing is never changed, and a finished walk stays" {
  rule = "a crossing is never changed, and a finished walk stays"
  expect broken_by_walk(after([over(0)]), "bo", walk => { walk.crossings = [] }) == rule
  expect broken_by_walk(after([over(0)]), "bo", walk => { walk.crossings = [over(1), over(1)] })
    == rule
  expect broken_by_walk(dealt(), "ann", walk => { walk.crossings = [over(1), over(1)] }) == rule
  expect broken_rule(after(List.filled(18, over(0))), "ann", db => db.walks.remove("w")) == rule
}

// Ann calls off her walk, that long after its last crossing.
fn broken_by_calling_off(players: Players, made: Int, later: Duration) -> Text {
  var before = gathering()
  _ = before.walks.update("w", walk => { walk.players = players })
  deal(edit before)
  _ = before.walks.update("w", walk => { walk.crossings = List.filled(made, over(0)) })
  broken_rule(before, "ann", later, db => {
    for player in players { db.hands.remove(("w", player)) }
    db.walks.remove("w")
  })
}

test "a walk in play is only taken from people if one is a day overdue" {
  rule = "a walk in play is only taken from people if one is a day overdue"
  mixed: Players = ["ann", "bo", "gizmo"]
  expect broken_by_calling_off(mixed, 0, 0s) == ""
  expect broken_by_calling_off(["ann", "gizmo"], 17, 0s) == ""
  expect broken_by_calling_off(mixed, 1, 24h + 1m) == ""
  expect broken_by_calling_off(mixed, 1, 24h + 1m - 1ms) == rule

  // It's the computer's turn, and then Ann's own.
  expect broken_by_calling_off(mixed, each(2, 3), 168h) == rule
}

test "nobody takes another player's turn" {
  expect broken_by_walk(dealt(), "ann", walk => { walk.crossings = [over(0)] }) == ""
  expect broken_by_walk(dealt(), each("bo", "cy", ""), walk => { walk.crossings = [over(0)] })
    == "nobody takes another player's turn"
}

test "only the host adds a bot, and only the server takes its turn" {
  var db = gathering()
  expect broken_by_walk(db, "ann", walk => { walk.players = ["gizmo", "ann", "bo"] }) == ""
  expect broken_by_walk(db, "bo", walk => { walk.players = ["gizmo", "ann", "bo"] })
    == "nobody is put in a walk by someone else"

  _ = db.walks.update("w", walk => { walk.players = ["gizmo", "ann", "bo"] })
  deal(edit db)
  expect broken_by_walk(db, "", walk => { walk.crossings = [over(0)] }) == ""
  expect broken_by_walk(db, "ann", walk => { walk.crossings = [over(0)] })
    == "nobody takes another player's turn"
}

fn broken_by_squirrel(user_id: Str, later: Duration, is_marked: Bool = true) -> Text {
  broken_rule(dealt(), user_id, later, db => {
    _ = db.walks.update("w", walk => {
      walk.crossings = [over(0)]
      walk.moved_at = Moment.epoch() + later
      if is_marked { walk.squirrel_turns = [0] }
    })
  })
}

test "a squirrel needs a player of that walk, a turn whose time is up, and a mark in the log" {
  rule = "nobody takes another player's turn"
  expect broken_by_squirrel("bo", 60s) == ""
  expect broken_by_squirrel("bo", 59s) == rule
  expect broken_by_squirrel("cy", 60s) == rule
  expect broken_by_squirrel("bo", 60s, is_marked: false) == rule
}

test "just the squirrels' crossings are marked, and stay so" {
  rule = "just the squirrels' crossings are marked, and stay so"

  // A mark on a crossing that its player chose: as it's made, afterward or in advance.
  expect broken_by_squirrel("ann", 60s) == rule
  expect broken_by_walk(after([over(0)]), "bo", walk => walk.squirrel_turns.push(each(0, 1)))
    == rule
  marked = Walk { ..gathering().walks.get("w") else never, players: ["ann"], squirrel_turns: [0] }
  expect broken_rule(State {}, "ann", db => db.walks.put("w", marked)) == rule

  // A mark that's dropped, by itself or with the next crossing.
  var db = after([over(0)])
  _ = db.walks.update("w", walk => walk.squirrel_turns.push(0))
  expect broken_by_walk(db, "ann", walk => walk.squirrel_turns.clear()) == rule
  expect broken_by_walk(db, "bo", walk => { walk.crossings = [over(0), over(1)] }) == ""
  expect broken_by_walk(db, "bo", walk => {
    walk.crossings = [over(0), over(1)]
    walk.squirrel_turns.clear()
  }) == rule
}

test "every turn gets its full time" {
  rule = "every turn gets its full time"
  expect broken_by_walk(dealt(), "bo", walk => { walk.moved_at = Moment.epoch() - 1h }) == rule
  expect broken_by_walk(dealt(), "ann", walk => { walk.pace = :steady }) == rule
}

test "every player of a dealt walk has their own pairs" {
  expect broken_by_walk(gathering(), "ann", walk => { walk.is_dealt = true })
    == "every player of a dealt walk has their own pairs"
}

test "no pair is dealt twice in a walk" {
  (anns, spare) = (each(sample_hand(0).entwine, sample_hand(0).apart), Pair(:echo, :fig))
  bos = each(Hand { entwine: anns, apart: spare }, Hand { entwine: spare, apart: anns })
  expect broken_rule(gathering(), "ann", db => {
    deal(edit db)
    db.hands.put(("w", "bo"), Private("bo", bos))
  }) == "no pair is dealt twice in a walk"
}

test "nobody is on too many unfinished walks" {
  alone = Walk { ..gathering().walks.get("w") else never, players: ["ann"] }
  var db = State {}
  for i in 0..29 { db.walks.put("{i}", Walk { ..alone, code: "{i}" }) }
  expect broken_rule(db, "ann", it => it.walks.put("w", alone)) == ""
  db.walks.put("29", Walk { ..alone, code: "29" })
  expect broken_rule(db, "ann", it => it.walks.put("w", alone))
    == "nobody is on too many unfinished walks"
}

test "nobody hosts a walk after finishing too many in a day" {
  ended = after(List.filled(18, over(0))).walks.get("w") else never
  alone = Walk { ..gathering().walks.get("w") else never, players: ["ann"] }
  rule = "nobody hosts a walk after finishing too many in a day"
  (finished, later, broken) = each((499, 0s, ""), (500, 24h - 1ms, rule), (500, 24h, ""))
  var db = State {}
  for i in 0..finished { db.walks.put("{i}", Walk { ..ended, code: "{i}" }) }
  expect broken_rule(db, "ann", later, it => it.walks.put("w", alone)) == broken
}

// "w" is the first of three walks, and has just ended.
fn in_break(ready: List<Text> = [], players: Players = ["ann", "bo"]) -> State {
  var db = gathering()
  _ = db.walks.update("w", walk => { walk.players = players })
  deal(edit db)
  _ = db.walks.update("w", walk => {
    walk.length = 3
    walk.crossings = List.filled(18, over(0))
    walk.ready = ready
  })

  db
}

// Deals the second walk as "x".
fn deal_next(edit db: State, later: Duration = 0s) {
  last = db.walks.get("w") else never
  db.walks.put("w", Walk { ..last, sequel: :dealt("x") })
  db.walks.put("x", Walk {
    ..last,
    players: last.players[1..] + last.players[..1],
    crossings: [],
    moved_at: Moment.epoch() + later,
    number: 2,
    previous: "w",
    ready: [],
  })

  for seat, player in last.players {
    db.hands.put(("x", player), Private(player, sample_hand(seat)))
  }
}

fn broken_by_next_walk(make_edit: fn(edit Walk)) -> Text {
  broken_rule(in_break(["ann", "bo"]), "bo", db => {
    deal_next(edit db)
    _ = db.walks.update("x", make_edit)
  })
}

test "a rematch remembers just who was removed from it" {
  rule = "a rematch remembers just who was removed from it"
  var db = gathering()
  _ = db.walks.update("w", walk => {
    walk = Walk { ..walk, rematch_of: "v", removed: some(["cy"]) }
  })

  outcomes: List<(Text, List<Text>?, Text)> = [
    ("ann", some(["cy", "bo"]), ""),
    ("ann", some(["cy"]), rule),
    ("ann", some(["bo"]), rule),
    ("ann", none, rule),
    ("bo", some(["cy"]), ""),
    ("bo", some(["cy", "bo"]), rule),
  ]

  for (user_id, removed, broken) in outcomes {
    expect broken_by_walk(db, user_id, walk => {
      walk = Walk { ..walk, players: ["ann"], removed }
    }) == broken
  }

  expect broken_by_walk(db, "ann", walk => { walk.rematch_of = none }) == rule
  expect broken_by_walk(gathering(), "ann", walk => { walk.removed = some([]) }) == rule
}

test "a match's next walk carries on from its last" {
  rule = "a match's next walk carries on from its last"
  expect broken_by_next_walk(_ => {}) == ""
  expect broken_by_next_walk(walk => { walk.players = ["ann", "bo"] }) == rule
  expect broken_by_next_walk(walk => { walk.players = ["bo", "ann", "cy"] }) == rule
  expect broken_by_next_walk(walk => { walk.host_id = "bo" }) == rule
  expect broken_by_next_walk(walk => { walk.code = "B" }) == rule
  expect broken_by_next_walk(walk => { walk.length = 4 }) == rule
  expect broken_by_next_walk(walk => { walk.number = 3 }) == rule
  expect broken_by_next_walk(walk => { walk.crossings = [over(0)] }) == rule
  expect broken_by_next_walk(walk => { walk.moved_at = Moment.epoch() - 1s }) == rule
  expect broken_by_walk(in_break(), "ann", walk => { walk.length = 4 }) == rule
}

test "people only say for themselves that they're ready" {
  rule = "people only say for themselves that they're ready"
  expect broken_by_walk(in_break(), "bo", walk => walk.ready.push("bo")) == ""
  expect broken_by_walk(in_break(), "ann", walk => walk.ready.push("bo")) == rule
  expect broken_by_walk(in_break(["bo"]), "ann", walk => walk.ready.clear()) == rule
  expect broken_by_walk(dealt(), "bo", walk => walk.ready.push("bo")) == rule
  expect broken_by_next_walk(walk => walk.ready.push("bo")) == rule
}

test "a break lasts until all are ready or its time is up" {
  rule = "a break lasts until all are ready or its time is up"
  expect broken_rule(in_break(["ann"], ["ann", "gizmo"]), "ann", db => deal_next(edit db)) == ""
  (later, broken) = each((1m - 1ms, rule), (1m, ""))
  expect broken_rule(in_break(["bo"]), "bo", later, db => deal_next(edit db, later)) == broken
}

test "a break ends once, and in one walk at most" {
  rule = "a break ends once, and in one walk at most"
  var db = in_break(["ann", "bo"])
  expect broken_by_walk(db, "bo", walk => { walk.sequel = :dealt(each("x", "w")) }) == rule
  deal_next(edit db)
  expect broken_by_walk(db, "bo", walk => { walk.sequel = :dealt("y") }) == rule
  expect broken_by_walk(db, "ann", walk => { walk.sequel = :called_off }) == rule
}

// Ann calls off the second walk before its first crossing, when it's Bo's turn.
fn broken_by_calling_off_second(later: Duration, is_marked: Bool) -> Text {
  var before = in_break()
  deal_next(edit before)
  broken_rule(before, "ann", later, db => {
    for player in ["ann", "bo"] { db.hands.remove(("x", player)) }
    db.walks.remove("x")
    if is_marked {
      _ = db.walks.update("w", walk => { walk.sequel = :called_off })
    }
  })
}

test "a match's later walk is in play from its deal" {
  expect broken_by_calling_off_second(24h + 1m, true) == ""
  expect broken_by_calling_off_second(24h + 1m - 1ms, true)
    == "a walk in play is only taken from people if one is a day overdue"
}

test "a match that's called off says so, and isn't taken in a break" {
  rule = "a match that's called off says so, and isn't taken in a break"
  expect broken_by_calling_off_second(48h, false) == rule
  alone = in_break([], ["ann", "gizmo"])
  expect broken_by_walk(alone, "ann", walk => { walk.sequel = :called_off }) == ""
  expect broken_by_walk(in_break(), each("ann", "bo"), walk => { walk.sequel = :called_off })
    == rule
}

test "a match keeps to its length, its players and one walk in play" {
  ended = in_break().walks.get("w") else never
  in_play = Walk { ..ended, players: ["bo", "ann"], crossings: [] }
  expect is_one_match([ended, ended, in_play])
  expect not is_one_match([ended, ended, ended, in_play])
  expect not is_one_match([ended, in_play, in_play])
  expect not is_one_match([ended, Walk { ..in_play, players: ["bo", "cy"] }])

  // A new walk that takes a match's code is no part of its chain, so only this rule notices.
  var db = in_break()
  _ = db.walks.update("w", walk => { walk.sequel = :dealt("x") })
  stray = Walk { ..in_play, players: ["ann"], is_dealt: false }
  expect broken_rule(db, "ann", it => it.walks.put("y", stray))
    == "a match keeps to its length, its players and one walk in play"
}
