// What a host chooses for a walk. A form shows the message that follows a `where`.

pub type Title = Text
  where not it.is_blank() and it.char_count() <= 60, "Name the walk, in up to 60 characters."

pub const min_players = 2
pub const max_players = 6
