test numbered {
  []                                    => []
  ["Ann", "Bo"]                         => ["Ann", "Bo"]
  ["Sam", "sam", "Sam (2)", "Sam"]      => ["Sam", "sam (3)", "Sam (2)", "Sam (4)"]
  ["Sam (2)", "Sam", "SAM (2)", "Sam"]  => ["Sam (2)", "Sam", "SAM (2) (2)", "Sam (3)"]
  ["Sam", "Sam", "Sam (3)", "Sam"]      => ["Sam", "Sam (2)", "Sam (3)", "Sam (4)"]
  ["Sam", " Sam ", "\u{a0}Sam\u{3000}"] => ["Sam", "Sam (2)", "Sam (3)"]
  ["Sam", "Sam", "Sam  (2)"]            => ["Sam", "Sam (3)", "Sam  (2)"]
  ["Jo Lee", "Jo\nLee", "JoLee"]        => ["Jo Lee", "Jo\nLee (2)", "JoLee"]
  ["", "player", " "]                   => ["Player", "player (2)", "Player (3)"]
  ["Éva", "éva", "Sam", "S\u{200b}am"]  => ["Éva", "éva", "Sam", "S\u{200b}am"]
}

test "between two words, every kind of space is a space, and no other character is" {
  for point in 0..=0xffff {
    between = Char.of(u32(point)) else continue
    is_space = unicode.category(between).label.starts_with("Z") or point is 9..=13 | 0x85
    for name in ["Sam{between}Lee", "Sam {between}{between}Lee"] {
      is_numbered = numbered(["Sam Lee", "SamLee", name])[2] != name
      expect (point, is_numbered) == (point, is_space)
    }
  }
}

// With so few spellings, names often clash. `plain` is what two have in common if they're the same.
table Spelling | typed: Str    | tidy: Str     | plain: Str {
  sam          | "Sam"         | "Sam"         | "sam"
  loud_sam     | " SAM "       | "SAM"         | "sam"
  sam_2        | "Sam (2)"     | "Sam (2)"     | "sam (2)"
  quiet_sam_2  | "sam (2)"     | "sam (2)"     | "sam (2)"
  sam_3        | "Sam (3)"     | "Sam (3)"     | "sam (3)"
  sam_2_2      | "Sam (2) (2)" | "Sam (2) (2)" | "sam (2) (2)"
  empty        | ""            | "Player"      | "player"
  player       | "Player"      | "Player"      | "player"
  player_2     | "Player (2)"  | "Player (2)"  | "player (2)"
}

test "the first keeps a name, and each later one gets the lowest number that's free" (
  arrivals: [Spelling; 6],
) {
  shown = numbered(arrivals.map(it => Text(it.typed)))
  var taken = Set.of(arrivals.map(it => Text(it.plain)))
  for i, spelling in arrivals {
    if arrivals[..i].all(earlier => earlier.plain != spelling.plain) {
      expect shown[i] == if spelling == :empty { "Player" } else { spelling.typed }
    } else {
      number = [2, 3, 4, 5, 6].first_where(n => not taken.has("{spelling.plain} ({n})")) else never
      expect shown[i] == "{spelling.tidy} ({number})"
      expect parted(shown[i]) == (spelling.tidy, " ({number})")
      _ = taken.add("{spelling.plain} ({number})")
    }
  }
}

test parted {
  "Sam"         => ("Sam", "")
  "Sam (2)"     => ("Sam", " (2)")
  "Sam (2) (9)" => ("Sam (2)", " (9)")
  "Sam (1)"     => ("Sam (1)", "")
  "Sam (10)"    => ("Sam (10)", "")
  "Sam(2)"      => ("Sam(2)", "")
}
