// What a host chooses for a walk. A form shows the message that follows a `where`.

pub type Title = Text
  where not it.is_blank() and it.char_count() <= 60, "Name the walk, in up to 60 characters."

// How long a player has for a turn before the others may call a squirrel.
pub table Pace | turn_time: Duration | title: Str {
  brisk        | 1m                  | "Brisk: a minute a turn"
  steady       | 10m                 | "Steady: ten minutes a turn"
  leisurely    | 24h                 | "Leisurely: a day a turn"
}

pub const min_players = 2
pub const max_players = 6
