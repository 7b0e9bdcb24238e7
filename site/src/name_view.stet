// How players' names are drawn. A name that's simply put in a line of text can turn the words and
// names after it round, as a Hebrew one does.
import avatar { Avatar }
import unicode

// The number that tells two Sams apart is the app's own text, so it stays outside.
pub view Name(name: Str) {
  number = number_of(name)

  <bdi>{name[..name.size - number.size]}</bdi>
  {number}
}

fn number_of(name: Str) -> Text {
  for number in 2..=9 {
    if name.ends_with(" ({number})") { return " ({number})" }
  }

  ""
}

// As in "Ann, Bo and Cy". The name at the position `own` is marked "(you)".
pub view Names(names: [Text], before_last: Str = " and ", own: Int? = none) {
  for i, name in names key i {
    if 0 < i < names.size - 1 { ", " } else if i > 0 { "{before_last}" }
    <Name name={name}/>
    if own == i { " (you)" }
  }
}

// An avatar shows the start of each word, which for "Sam (2)" should be "S2" and not "S(". It only
// knows the plain space.
pub view NameAvatar(name: Str, ...span) {
  <Avatar name={unicode.split_where(name, c => c.is_space()).join(" ").replace(" (", " ")} .../>
}
