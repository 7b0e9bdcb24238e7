// What a host chooses for a walk, and the limits on walks.

pub type Title = Text
  where not it.is_blank() and it.char_count() <= 60, "Name the walk, in up to 60 characters."

expect Title.of("é".repeat(60)) is not none
expect Title.of("a".repeat(61)) is none and Title.of(" ") is none

// How long a player has for a turn before the others may call a squirrel.
pub table Pace | turn_time: Duration | title: Str {
  brisk        | 1m                  | "Brisk: a minute a turn"
  steady       | 10m                 | "Steady: ten minutes a turn"
  leisurely    | 24h                 | "Leisurely: a day a turn"
}

pub const max_length = 6

// How many walks there are to play. One is a single walk, and more are a match.
pub type Length = Int where 1 <= it <= max_length, "Choose a single walk, or a match of two to six."

pub const min_players = 2
pub const max_players = 6

// These keep the first screen quick, however long someone has been playing.
pub const max_open_walks = 30
pub const past_walks_listed = 100

// A finished walk is never removed, so this keeps one account from filling the server.
pub const max_daily_walks = 500
