// How numbers are written, with a real minus sign.

// For a count, whose sign says which way the leashes are twisted.
pub fn signed(number: Int) -> Text {
  if number > 0 { "+{number}" } else { plain(number) }
}

pub fn plain(number: Int) -> Text { "{number}".replace("-", "−") }

expect [2, 0, -3].map(signed) == ["+2", "0", "−3"]
