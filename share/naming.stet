// How a player's name is made, in the order that it happens:
// 1. What an account saved is `cleaned`.
// 2. The names of a walk's players are `numbered`. src/names.stet takes these two steps.
// 3. The page is sent each as one text, which is `parted` from its number for name_view.stet to
//    draw.
import unicode
import ./setup { max_players }

pub fn cleaned(saved: Str) -> Text { in_one_paragraph(without_direction_controls(saved)) }

// These are invisible, and would turn the rest of a line backwards, with other people's names in
// it.
fn without_direction_controls(name: Str) -> Text {
  unicode.split_where(name, c => c is '\u{202a}'..='\u{202e}' | '\u{2066}'..='\u{2069}').join("")
}

// To a browser, each of these ends a paragraph, and with it the page's hold on a name's direction.
fn in_one_paragraph(name: Str) -> Text {
  unicode.split_where(name, c => c is '\u{1c}'..='\u{1e}' | '\u{85}' | '\u{2029}').join(" ")
}

// Numbers those who have the same name. `own_names` are in the order that their players joined.
pub fn numbered(own_names: [Text]) -> List<Text> {
  claim result.size == own_names.size and are_distinct(result)

  names: List<Text> = own_names.map(name => if key(name).is_empty() { "Player" } else { name })
  var shown = List<Text>()
  for name in names {
    var candidate = name, number = 1
    while has_name(shown, candidate) or (number > 1 and has_name(names, candidate)) {
      number += 1
      candidate = "{unicode.trim(name)}{suffix(number)}"
    }

    shown.push(candidate)
  }

  shown
}

fn suffix(number: Int) -> Text { " ({number})" }

fn has_name(names: [Text], name: Str) -> Bool { names.any(other => key(other) == key(name)) }

// Two names are the same if they have the same key. A browser shows a run of spaces as one.
// `unicode.words` won't do, since it also splits at U+FEFF, which shows as nothing.
fn key(name: Str) -> Text {
  words = unicode.split_where(unicode.trim(name), c => c.is_space())
  words.filter(word => not word.is_empty()).join(" ").lower_ascii()
}

pub spec fn are_distinct(names: [Text]) -> Bool {
  every i in 0..names.size {
    every j in 0..i { key(names[i]) != key(names[j]) }
  }
}

// A name and the suffix that numbers it, which is "" if it has none. Someone may call themselves
// "Sam (2)", and that's the same name as a numbered Sam's, so it's parted in the same way.
pub fn parted(name: Str) -> (Text, Text) {
  for number in 2..=highest_number {
    if name.strip_suffix(suffix(number)) is some(rest) { return (rest, suffix(number)) }
  }

  (name, "")
}

// Any one digit counts as a number. That covers all that `numbered` gives, since each number that
// it passes over is another player's.
const highest_number = 9

expect max_players <= highest_number
