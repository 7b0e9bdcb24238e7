// What the server saves, and the rules that it follows. Rows are held in memory, and each change is
// synced to a log on disk before the reply is sent.
import server/members
import server/private_rows { Private }
import server/saved_state
import server/store
import ../share/scoring { Hand }
import ../share/setup { max_daily_walks, max_open_walks }
import ./access
import ./changes
import ./codes
import ./walk { Walk, WalkIndexes }

// A form shows the message that follows each `where`.
pub type UserName = Text
  where not it.is_blank() and it.char_count() <= 30, "Enter a name of up to 30 characters."

pub type State {
  // By user id. Show these to others, and not email addresses.
  pub names: store.Table<Text, UserName> = store.Table(),
  pub walks: store.Table<Text, Walk, store.InMemory, WalkIndexes> = store.Table(),  // by id

  // The secret pairs, by the walk's id and the player's. Each is private to its player.
  pub hands: store.Table<(Text, Text), Private<Hand>> = store.Table(),
}

pub State is store.Tables

// All the walks so far of the match that `walk` is part of, oldest first, each with its id.
pub fn State.walks_of_match(self, walk: Walk) -> List<(Text, Walk)> {
  claim every id: Text, found: Walk {
    result.has((id, found))
      == (@walks.get(id) == found and found.length > 1 and found.code == walk.code)
  }

  // None is listed twice.
  claim every i in 0..result.size {
    every j in 0..i { result[i].0 != result[j].0 }
  }

  @walks.all_with_key(it => it.in_match, walk.code).to_list()
}

// The latest walk of the match that the walk `id` is part of, with its id. A single walk is its
// own.
pub fn State.latest_of(self, id: Text, walk: Walk) -> (Text, Walk) {
  if walk.next_id() is none { return (id, walk) }
  @walks.find(it => it.code, codes.key(walk.code)) else panic("a match has a latest walk")
}

// How many of that player's walks ended in the 24 hours before `now`.
pub fn State.finished_in_a_day(self, player: Text, now: Moment) -> Int {
  @walks.all_by(it => it.finished).under(player).after((player, now - 24h)).count()
}

// Whether `hand` is what's saved for that player of that walk.
pub spec fn State.holds(self, id: Str, player: Str, hand: Hand) -> Bool {
  @hands.get((id, player)) == Private(player, hand)
}

// `rules` proves that every change keeps this true, and `invariants` checks it of older rows.
spec fn State.has_every_hand(self) -> Bool {
  every id: Text {
    if @walks.row(id) is some(walk) and walk.is_dealt {
      every player in walk.players { @hands.row((id, player))?.owner == player }
    }
  }
}

pub proof fn new_state_has_every_hand() { claim State {}.has_every_hand() }

pub const database = saved_state.Database<State>.new()

// Users sign in with an email address that they've shown is theirs. Their session is in a cookie.
pub const store_options: saved_state.Options = saved_state.Options {
  members: members.Options { token_transport: :cookie, names: :confirmed_emails },
}

pub State is saved_state.Stored {
  keeps_members = true
  keeps_jobs = true

  // This runs after every change, whichever mutation, job or sign-up made it. If a rule is broken,
  // nothing is saved.
  fn rules(before: State, after: State, edit tx: saved_state.Tx) {
    State { names, walks, hands } = after
    (user_id, now) = (copy tx.user_id, tx.now)

    only_own_name = names.all_changes(before.names, (member_id, _, _) => member_id == user_id)
    tx.guard_rule("nobody can set someone else's name", only_own_name)

    hosts = walks.all_changes(
      before.walks,
      (_, was, saved) => changes.keeps_its_host(was, saved, user_id),
    )
    kept_hosts = tx.keeps_rule("a walk's host is whoever started it", hosts)
    proved require kept_hosts

    seats = walks.all_changes(
      before.walks,
      (_, was, saved) => changes.seats_only_the_caller(was, saved, user_id),
    )
    kept_seats = tx.keeps_rule("nobody is put in a walk by someone else", seats)
    proved require kept_seats

    removals = walks.all_changes(
      before.walks,
      (_, was, saved) => changes.only_the_host_removes(was, saved, user_id),
    )
    kept_removals = tx.keeps_rule("only the host removes others or calls a walk off", removals)
    proved require kept_removals

    stays =
      walks.all_changes(before.walks, (_, was, saved) => changes.keeps_the_hosts_seat(was, saved))
    kept_stays = tx.keeps_rule("a host stays on their walk", stays)
    proved require kept_stays

    deals = walks.all_changes(
      before.walks,
      (_, was, saved) => changes.is_dealt_once_by_host(was, saved, user_id),
    )
    kept_deals = tx.keeps_rule("only the host deals, and that fixes the players", deals)
    proved require kept_deals

    braids =
      walks.all_changes(before.walks, (_, was, saved) => changes.only_adds_a_crossing(was, saved))
    kept_braids = tx.keeps_rule("a crossing is never changed, and a finished walk stays", braids)
    proved require kept_braids

    results = walks.all_changes(
      before.walks,
      (_, was, saved) => changes.lets_a_result_stand(was, saved, user_id, now),
    )
    kept_results =
      tx.keeps_rule("a walk in play is only taken from people if one is a day overdue", results)
    proved require kept_results

    turns = walks.all_changes(
      before.walks,
      (_, was, saved) => changes.is_in_turn(was, saved, user_id, now),
    )
    kept_turns = tx.keeps_rule("nobody takes another player's turn", turns)
    proved require kept_turns

    marks = walks.all_changes(
      before.walks,
      (_, was, saved) => changes.marks_just_the_squirrels(was, saved, user_id),
    )
    kept_marks = tx.keeps_rule("just the squirrels' crossings are marked, and stay so", marks)
    proved require kept_marks

    times = walks.all_changes(
      before.walks,
      (_, was, saved) => changes.gives_each_turn_its_time(was, saved, now),
    )
    kept_times = tx.keeps_rule("every turn gets its full time", times)
    proved require kept_times

    strangers = walks.all_changes(
      before.walks,
      (_, was, saved) => changes.lets_a_stranger_only_join(was, saved, user_id),
    )
    kept_strangers = tx.keeps_rule("a stranger changes a walk only by joining it", strangers)
    proved require kept_strangers

    invitations = walks.all_changes(
      before.walks,
      (_, was, saved) => changes.keeps_its_code(was, saved, user_id),
    )
    kept_invitations = tx.keeps_rule("a code only changes when a person is removed", invitations)
    proved require kept_invitations

    memories = walks.all_changes(
      before.walks,
      (_, was, saved) => changes.remembers_removals(was, saved, user_id),
    )
    kept_memories = tx.keeps_rule("a rematch remembers just who was removed from it", memories)
    proved require kept_memories

    chained = walks.all_changes(
      before.walks,
      (id, _, _) => changes.carries_on_its_match(before, after, id, now),
    )
    kept_chained = tx.keeps_rule("a match's next walk carries on from its last", chained)
    proved require kept_chained

    presses = walks.all_changes(
      before.walks,
      (_, was, saved) => changes.readies_only_the_caller(was, saved, user_id),
    )
    kept_presses = tx.keeps_rule("people only say for themselves that they're ready", presses)
    proved require kept_presses

    unhurried =
      walks.all_changes(before.walks, (_, was, saved) => changes.hurries_nobody(was, saved, now))
    kept_unhurried = tx.keeps_rule("a break lasts until all are ready or its time is up", unhurried)
    proved require kept_unhurried

    sequels =
      walks.all_changes(before.walks, (id, _, _) => changes.ends_a_break_once(before, after, id))
    kept_sequels = tx.keeps_rule("a break ends once, and in one walk at most", sequels)
    proved require kept_sequels

    endings = walks.all_changes(
      before.walks,
      (id, _, _) => changes.calls_a_match_off_fairly(before, after, id, user_id),
    )
    kept_endings =
      tx.keeps_rule("a match that's called off says so, and isn't taken in a break", endings)
    proved require kept_endings

    // Nobody else can put a person on a walk, and a match's next walk takes the place of its last.
    // So only the caller's count can have gone up.
    open_now = walks.count_by(it => it.open, user_id)
    in_limit =
      open_now <= max_open_walks or open_now <= before.walks.count_by(it => it.open, user_id)
    kept_limit = tx.keeps_rule("nobody is on too many unfinished walks", in_limit)
    proved require kept_limit

    rested = walks.all_changes(before.walks, (_, was, saved) => {
      (none, some(started)) = (was, saved) else return true
      changes.is_carried_on(was, started)
        or before.finished_in_a_day(user_id, now) < max_daily_walks
    })

    kept_rested = tx.keeps_rule("nobody hosts a walk after finishing too many in a day", rested)
    proved require kept_rested

    fixed_hands = hands.all_changes(before.hands, (key, was, saved) => {
      if saved is none { return not walks.has(key.0) }
      was is none
        and before.walks.get(key.0)?.is_dealt != true
        and walks.get(key.0)?.is_dealt == true
    })

    kept_hands = tx.keeps_rule("pairs come with the deal, and never change", fixed_hands)
    proved require kept_hands

    cleared = walks.all_changes(before.walks, (id, was, saved) => {
      (some(removed), none) = (was, saved) else return true
      removed.players.all(player => not hands.has((id, player)))
    })

    kept_cleared = tx.keeps_rule("a walk that's called off takes its pairs with it", cleared)
    proved require kept_cleared

    // Only the tests that break a rule on purpose skip the proof (package.stet).
    if not tx.skips_proof {
      proved require if before.has_every_hand() { after.has_every_hand() }
    }
  }

  // A release also tests this on the rows that it starts with.
  fn invariants(before: State, after: State, edit checks: saved_state.Checks) {
    State { walks, hands, .. } = after
    all_dealt = walks.all_changes(before.walks, (id, _, saved) => {
      walk = saved else return true
      not walk.is_dealt or walk.players.all(player => hands.get((id, player))?.owner == player)
    })

    checks.guard_rule("every player of a dealt walk has their own pairs", all_dealt)

    whole_matches = walks.all_changes(before.walks, (_, _, saved) => {
      walk = saved else return true
      walk.length == 1 or is_one_match(after.walks_of_match(walk).map(((_, one)) => one))
    })

    checks.guard_rule(
      "a match keeps to its length, its players and one walk in play",
      whole_matches,
    )

    one_deck = hands.all_changes(before.hands, (key, _, _) => after.shares_no_pair(key.0, key.1))
    kept_deck = checks.keeps_rule("no pair is dealt twice in a walk", one_deck)
    proved require kept_deck
  }
}

// The rules on changes go one walk at a time. This says what they should add up to.
fn is_one_match(walks: [Walk]) -> Bool {
  walks.count(walk => walk.stage() != :finished) <= 1 and walks.all(walk => {
    walks.size <= walk.length and walk.players.sorted() == walks[0].players.sorted()
  })
}

// This opens each hand as its own player, so main.stet lets only `invariants` call it.
pub fn State.shares_no_pair(self, id: Text, player: Text) -> Bool {
  walk = @walks.get(id) else return true
  own = access.hand(self, player, id, player) else return true
  walk.players.all(other => {
    other == player
      or not (access.hand(self, other, id, other) is some(hand) and own.overlaps(hand))
  })
}
