// How numbers and titles are written.

// For a count, whose sign says which way the leashes are twisted.
pub fn signed(number: Int) -> Text {
  if number > 0 { "+{number}" } else { plain(number) }
}

// This has a real minus sign, in place of a hyphen.
pub fn plain(number: Int) -> Text { "{number}".replace("-", "−") }

pub table ordinal(place: Int) -> Text {
  1    => "1st"
  2    => "2nd"
  3    => "3rd"
  else => "{place}th"
}

pub fn length_title(length: Int) -> Text {
  if length == 1 { "A single walk" } else { "A match of {length} walks" }
}

pub fn walk_number(number: Int, length: Int) -> Text { "Walk {number} of {length}" }

expect [2, 0, -3].map(signed) == ["+2", "0", "−3"]
