// How numbers, times and titles are written.

// For a count, whose sign says which way the leashes are twisted.
pub fn signed(number: Int) -> Text {
  if number > 0 { "+{number}" } else { plain(number) }
}

// This has a real minus sign, in place of a hyphen.
pub fn plain(number: Int) -> Text { "{number}".replace("-", "−") }

pub table ordinal(place: Int) -> Text {
  1    => "1st"
  2    => "2nd"
  3    => "3rd"
  else => "{place}th"
}

pub fn length_title(length: Int) -> Text {
  if length == 1 { "A single walk" } else { "A match of {length} walks" }
}

pub fn walk_number(number: Int, length: Int) -> Text { "Walk {number} of {length}" }

// How long is left of a turn or a break, to follow the word "under".
pub fn rounded_up(seconds: Int) -> Text {
  if seconds < 60 { return "{seconds} seconds" }
  if seconds <= 3600 { return seconds.ceil_div(60).with_noun("minute", "minutes") }
  "{seconds.ceil_div(3600)} hours"
}

expect [2, 0, -3].map(signed) == ["+2", "0", "−3"]
expect [50, 60, 70, 3610].map(rounded_up) == ["50 seconds", "1 minute", "2 minutes", "2 hours"]
