// A walk is one game, as it's saved. A match is a chain of walks that have the same code, in which
// each leads to the "next walk". A walk or a match that "Walk again" started is a "rematch".
import calls
import server/store
import ../share/braid { Braid, Crossing, crossings_in_a_walk, may_follow }
import ../share/setup { Length, Pace, Title, max_players, min_players }
import ./bots
import ./codes

// Their ids, in the order of their turns. Nobody has two seats.
pub type Players = List<Text>
  where it.size <= max_players and every i in 0..it.size {
    every j in 0..i { it[i] != it[j] }
  }

// There are at most eighteen, and none undoes the one before it.
pub type Crossings = List<Crossing>
  where it.size <= crossings_in_a_walk and every i in 1..it.size { not it[i].undoes(it[i - 1]) }

// What has come of the break after a walk.
pub type Sequel = nothing_yet | dealt(id: Text) | called_off

pub data Walk {
  title: Title,
  pace: Pace = :brisk,
  host_id: Text,
  code: Text,  // Whoever has this may join.
  players: Players,
  is_dealt: Bool = false,
  crossings: Crossings = [],
  squirrel_turns: List<Int> = [],  // Which of the crossings were random, counting from 0.
  moved_at: Moment,                // When it was started, dealt or last given a crossing.
  length: Length = 1,              // How many walks its match has, or 1 if it's a single walk.
  number: Length = 1,              // Which of those it is.
  previous: Text? = none,          // The id of the one before it in its match.
  ready: List<Text> = [],          // Who has pressed "Ready" in the break after it.
  sequel: Sequel = :nothing_yet,

  // A rematch keeps the id of the walk whose "Walk again" started it. Its lobby also keeps a list
  // of the people that its host has removed.
  rematch_of: Text? = none,
  removed: List<Text>? = none,

  // These two are for older_rematches.stet alone.
  older_offer: Text? = none,
  older_removed: List<Text> = [],
}
  where (if is_dealt { players.size >= min_players } else { crossings.size == 0 and number == 1 })
    and number <= length
    and (previous is none) == (number == 1)
    and (sequel == :nothing_yet or (crossings.size == crossings_in_a_walk and number < length))

// These fields are saved under the names that they first had.
pub Walk is store.Row {
  rematch_of as "follows"
  older_offer as "rematch_code"
  older_removed as "uninvited"
}

pub type Stage = gathering | walking | finished

pub fn Walk.stage(self) -> Stage {
  claim (result == :finished) == (@crossings.size == 18)

  if not @is_dealt { return :gathering }
  if @crossings.size < crossings_in_a_walk { :walking } else { :finished }
}

pub fn Walk.is_in_break(self) -> Bool {
  claim result == (@crossings.size == 18 and @number < @length and @sequel == :nothing_yet)

  @stage() == :finished and @number < @length and @sequel == :nothing_yet
}

// Whether the break after this walk is waiting for that player to press "Ready".
pub fn Walk.awaits(self, player: Text) -> Bool {
  @is_in_break() and not bots.is_bot(player) and not @ready.has(player)
}

// A walk stands for its match among the unfinished ones until the next is dealt.
pub fn Walk.is_open(self) -> Bool {
  claim result == (@crossings.size < 18 or @is_in_break())

  @stage() != :finished or @is_in_break()
}

// The id of the next walk of its match, once that's dealt.
pub fn Walk.next_id(self) -> Text? {
  if @sequel is :dealt(id) { id } else { none }
}

// Whether nothing more will be played, and this was the last walk to finish.
pub fn Walk.is_the_end(self) -> Bool { not @is_open() and @next_id() is none }

pub fn Walk.has_room(self) -> Bool { not @is_dealt and @players.size < max_players }

// Whether it's a rematch that this player could join without its code.
pub fn Walk.welcomes(self, player: Text) -> Bool {
  @has_room() and @removed is some(removed) and not removed.has(player)
}

// The id of the player whose turn it is.
pub fn Walk.next_player(self) -> Text? {
  if @stage() == :walking { @players[@crossings.size % @players.size] } else { none }
}

// The same, but only if that's a computer player.
pub fn Walk.next_bot(self) -> Text? {
  player = try @next_player()
  if bots.is_bot(player) { player } else { none }
}

// Claims use this and not `next_player`, so that a mistake there can't hide itself.
pub spec fn Walk.is_turn_of(self, player: Str) -> Bool {
  @is_dealt and @crossings.size < 18 and @players[@crossings.size % @players.size] == player
}

// When the time for the present turn or break is up.
pub fn Walk.due_at(self) -> Moment { @moved_at + @pace.turn_time }

// For a match, ask its latest walk.
pub fn Walk.can_be_called_off(self, now: Moment) -> Bool {
  if not @is_open() { return false }
  guests = @players.filter(player => player != @host_id and not bots.is_bot(player))
  if (@number == 1 and @crossings.is_empty()) or guests.is_empty() { return true }
  @next_player() is some(player) and guests.has(player) and now >= @due_at() + 24h
}

// Claims use this and not `can_be_called_off`, so that a mistake there can't hide itself.
pub spec fn Walk.allows_calling_off(self, user_id: Str, now: Moment) -> Bool {
  is_alone = every player in @players { player == user_id or bots.is_bot(player) }
  is_abandoned = any player in @players {
    player != user_id
      and not bots.is_bot(player)
      and @is_turn_of(player)
      and now >= @moved_at + @pace.turn_time + 24h
  }

  @host_id == user_id
    and @players.has(user_id)
    and (@crossings.size < 18 or (@number < @length and @sequel == :nothing_yet))
    and ((@number == 1 and @crossings.size == 0) or is_alone or is_abandoned)
}

pub fn Walk.cross(edit self, crossing: Crossing, now: Moment) {
  spec is_under_way = old @is_dealt and old @crossings.size < 18
  claim succeeds == (is_under_way and may_follow(old @crossings, crossing))
  claim if succeeds { @crossings == old @crossings + [crossing] }

  // It takes just the crossings that the page offers.
  claim if is_under_way { succeeds == Braid.after(old @crossings).allows(crossing) }

  @check_is_walking()
  if @crossings.last() is some(previous) and crossing.undoes(previous) {
    fail calls.invalid("That would undo the last crossing. Choose another.")
  }

  @crossings = @crossings + [crossing]
  @moved_at = now
}

// A call that arrives a round late would otherwise cross two dogs that its player never chose.
pub fn Walk.check_is_at(self, seen: Int) {
  @check_is_walking()
  if @crossings.size != seen {
    fail calls.invalid("The dogs have moved since you looked. Have another look at the braid.")
  }
}

fn Walk.check_is_walking(self) {
  match @stage() {
    :gathering => fail calls.invalid("The pairs haven't been dealt yet.")
    :walking => {}
    :finished => fail calls.invalid("This walk is over.")
  }
}

pub fn Walk.check_is_gathering(self) {
  if @is_dealt { fail calls.invalid("This walk has already set off.") }
}

pub data WalkIndexes {
  code: store.Index<Text>,                // A match's code leads to its latest walk.
  open: store.Index<Text>,                // by each player
  finished: store.Index<(Text, Moment)>,  // by each player, and when it ended
  rematch_of: store.Index<Text>,          // This too has only a match's latest walk.
  in_match: store.Index<Text>,            // by the code that a match's walks share
  bot_turn: store.Due,
}

pub WalkIndexes is store.Indexes<Text, Walk> {
  fn add_keys(edit self, _id: Text, walk: Walk) {
    claim every player: Text {
      @open.has(player) == (old @open.has(player) or (walk.players.has(player) and walk.is_open()))
    }

    claim every key: Text {
      @code.has(key)
        == (old @code.has(key) or (key == codes.key(walk.code) and walk.next_id() is none))
    }

    claim every id: Text {
      @rematch_of.has(id)
        == (old @rematch_of.has(id) or (walk.rematch_of == id and walk.next_id() is none))
    }

    claim every code: Text {
      @in_match.has(code) == (old @in_match.has(code) or (walk.length > 1 and walk.code == code))
    }

    if walk.length > 1 { @in_match.add(walk.code) }
    if walk.next_id() is none {
      @code.add_unique(codes.key(walk.code))
      if walk.rematch_of is some(finished_id) { @rematch_of.add(finished_id) }
    }

    if walk.next_bot() is not none { @bot_turn.add(walk.moved_at + bots.thinking_time) }
    for player in walk.players {
      if walk.stage() == :finished { @finished.add((player, walk.moved_at)) }
      if walk.is_open() { @open.add(player) }
    }
  }
}
