// These tests break each rule in `State.rules` on purpose. The mutations never do, so nothing else
// would notice if a rule were weakened or removed.

// Returns the rule that `user_id` would break by making this edit, or "" if it's allowed.
fn broken_rule(before: State, user_id: Str, make_edit: fn(edit State)) -> Text {
  var after = copy before, tx = saved_state.fake_tx(user_id, Moment.epoch())
  make_edit(edit after)
  saved_state.run_rules(before, after, edit tx)
  if tx.broken_rule is some(rule) { "{rule.text()}" } else { "" }
}

test "nobody can set someone else's name" {
  expect broken_rule(State {}, "ann", db => db.names.put("ann", "Ann")) == ""
  expect broken_rule(State {}, "bo", db => db.names.put("ann", "Ann"))
    == "nobody can set someone else's name"
}

// Ann is the host of the walk "w", and Bo has joined it.
fn gathering() -> State {
  var db = State {}
  db.walks.insert("w", Walk { title: "Pond", host_id: "ann", code: "A", players: ["ann", "bo"] })
  db
}

fn broken_by_walk(before: State, user_id: Str, make_edit: fn(edit Walk)) -> Text {
  broken_rule(before, user_id, db => { _ = db.walks.update("w", make_edit) })
}

test "a walk's host is whoever started it" {
  rule = "a walk's host is whoever started it"
  expect broken_by_walk(gathering(), "bo", walk => { walk.host_id = "bo" }) == rule
  for_cy = Walk { title: "Hill", host_id: "cy", code: "B", players: ["bo"] }
  expect broken_rule(State {}, "bo", db => db.walks.put("x", for_cy)) == rule
}

test "nobody is put in a walk by someone else" {
  expect broken_by_walk(gathering(), "cy", walk => { walk.players = ["ann", "bo", "cy"] }) == ""
  expect broken_by_walk(gathering(), "ann", walk => { walk.players = ["ann", "bo", "cy"] })
    == "nobody is put in a walk by someone else"
}

test "only the host removes others or calls a walk off" {
  rule = "only the host removes others or calls a walk off"
  expect broken_by_walk(gathering(), each("ann", "bo"), walk => { walk.players = ["ann"] }) == ""
  expect broken_by_walk(gathering(), "bo", walk => { walk.players = ["bo"] }) == rule
  expect broken_rule(gathering(), "bo", db => db.walks.remove("w")) == rule
}
