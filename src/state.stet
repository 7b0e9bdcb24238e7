// What the server saves, and the rules that it follows. Rows are held in memory, and each change is
// synced to a log on disk before the reply is sent.
import server/members
import server/private_rows { Private }
import server/saved_state
import server/store
import ../share/scoring { Hand }
import ./access
import ./changes { Change }
import ./codes
import ./walk { Walk, WalkIndexes }

// A form shows the message that follows each `where`.
pub type UserName = Text
  where not it.is_blank() and it.char_count() <= 30, "Enter a name of up to 30 characters."

pub type State {
  // By user id. Show these to others, and not email addresses.
  pub names: store.Table<Text, UserName> = store.Table(),
  pub walks: store.Table<Text, Walk, store.InMemory, WalkIndexes> = store.Table(),  // by id

  // The secret pairs, by the walk's id and the player's. Each is private to its player.
  pub hands: store.Table<(Text, Text), Private<Hand>> = store.Table(),
}

pub State is store.Tables

// All the walks so far of the match that `walk` is part of, oldest first, each with its id.
pub fn State.walks_of_match(self, walk: Walk) -> List<(Text, Walk)> {
  claim every id: Text, found: Walk {
    result.has((id, found))
      == (@walks.get(id) == found and found.length > 1 and found.code == walk.code)
  }

  // None is listed twice.
  claim every i in 0..result.size {
    every j in 0..i { result[i].0 != result[j].0 }
  }

  @walks.all_with_key(it => it.in_match, walk.code).to_list()
}

// The latest walk of the match that the walk `id` is part of, with its id. A single walk is its
// own.
pub fn State.latest_of(self, id: Text, walk: Walk) -> (Text, Walk) {
  if walk.next_id() is none { return (id, walk) }
  @walks.find(it => it.code, codes.key(walk.code)) else panic("a match has a latest walk")
}

// How many of that player's walks ended in the 24 hours before `now`.
pub fn State.finished_in_a_day(self, player: Text, now: Moment) -> Int {
  @walks.all_by(it => it.finished).under(player).after((player, now - 24h)).count()
}

// Whether `hand` is what's saved for that player of that walk.
pub spec fn State.holds(self, id: Str, player: Str, hand: Hand) -> Bool {
  @hands.get((id, player)) == Private(player, hand)
}

// `rules` proves that every change keeps this true, and `invariants` checks it of older rows.
spec fn State.has_every_hand(self) -> Bool {
  every id: Text {
    if @walks.row(id) is some(walk) and walk.is_dealt {
      every player in walk.players { @hands.row((id, player))?.owner == player }
    }
  }
}

pub proof fn new_state_has_every_hand() { claim State {}.has_every_hand() }

pub const database = saved_state.Database<State>.new()

// Users sign in with an email address that they've shown is theirs. Their session is in a cookie.
pub const store_options: saved_state.Options = saved_state.Options {
  members: members.Options { token_transport: :cookie, names: :confirmed_emails },
}

pub State is saved_state.Stored {
  keeps_members = true
  keeps_jobs = true

  // This runs after every change, whichever mutation, job or sign-up made it. If a rule is broken,
  // nothing is saved. changes.stet has the rules themselves.
  fn rules(before: State, after: State, edit tx: saved_state.Tx) {
    // A new table won't compile until it's listed here.
    State { names: _, walks: _, hands: _ } = after
    user_id = copy tx.user_id
    change = Change { before, after, user_id, now: tx.now }
    change.account_rules(edit tx)
    change.lobby_rules(edit tx)
    change.deal_rules(edit tx)
    change.turn_rules(edit tx)
    change.invitation_rules(edit tx)
    change.match_rules(edit tx)
    change.call_off_rules(edit tx)
    change.limit_rules(edit tx)

    // Only the tests that break a rule on purpose skip the proof (package.stet).
    if not tx.skips_proof {
      proved require if before.has_every_hand() { after.has_every_hand() }
    }
  }

  // A release also tests this on the rows that it starts with.
  fn invariants(before: State, after: State, edit checks: saved_state.Checks) {
    State { walks, hands, .. } = after
    all_dealt = walks.all_changes(before.walks, (id, _, saved) => {
      walk = saved else return true
      not walk.is_dealt or walk.players.all(player => hands.get((id, player))?.owner == player)
    })

    checks.guard_rule("every player of a dealt walk has their own pairs", all_dealt)

    whole_matches = walks.all_changes(before.walks, (_, _, saved) => {
      walk = saved else return true
      walk.length == 1 or is_one_match(after.walks_of_match(walk).map(((_, one)) => one))
    })

    checks.guard_rule(
      "a match keeps to its length, its players and one walk in play",
      whole_matches,
    )

    one_deck = hands.all_changes(before.hands, (key, _, _) => after.shares_no_pair(key.0, key.1))
    kept_deck = checks.keeps_rule("no pair is dealt twice in a walk", one_deck)
    proved require kept_deck
  }
}

// The rules on changes go one walk at a time. This says what they should add up to.
fn is_one_match(walks: [Walk]) -> Bool {
  walks.count(walk => walk.stage() != :finished) <= 1 and walks.all(walk => {
    walks.size <= walk.length and walk.players.sorted() == walks[0].players.sorted()
  })
}

// This opens each hand as its own player, so main.stet lets only `invariants` call it.
pub fn State.shares_no_pair(self, id: Text, player: Text) -> Bool {
  walk = @walks.get(id) else return true
  own = access.hand(self, player, id, player) else return true
  walk.players.all(other => {
    other == player
      or not (access.hand(self, other, id, other) is some(hand) and own.overlaps(hand))
  })
}
