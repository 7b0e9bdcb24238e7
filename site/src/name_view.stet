// How players' names are drawn. A name that's simply put in a line of text can turn the words and
// names after it round, as a Hebrew one does.
import avatar { Avatar }
import unicode
import ../../share/naming

// The number and the "(you)" are the app's own text, so they stay outside the name's direction.
pub view Name(name: Str, is_mine: Bool = false) {
  (own, number) = naming.parted(name)

  <bdi>{own}</bdi>
  {number}
  if is_mine { " " <span class="you">"(you)"</span> }
}

// As in "Ann, Bo and Cy". The name at the position `own` is marked "(you)".
pub view Names(names: [Text], before_last: Str = " and ", own: Int? = none) {
  for i, name in names key i {
    if 0 < i < names.size - 1 { ", " } else if i > 0 { "{before_last}" }
    <Name name={name} is_mine={own == i}/>
  }
}

// An avatar shows the start of each word, which for "Sam (2)" should be "S2" and not "S(". It only
// knows the plain space.
pub view NameAvatar(name: Str, ...span) {
  <Avatar name={unicode.split_where(name, c => c.is_space()).join(" ").replace(" (", " ")} .../>
}
