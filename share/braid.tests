pub fn over(gap: Gap) -> Crossing { Crossing { gap, way: :over } }
pub fn under(gap: Gap) -> Crossing { Crossing { gap, way: :under } }

// A whole walk, for other tests to play. Most pairs end up tangled, some each way.
pub fn sample_walk() -> List<Crossing> {
  [over(0), over(0), over(0), under(2), under(4), under(4), under(1), over(3), under(2)]
    + [over(4), under(0), over(3), under(1), under(4), under(4), over(0), over(0), under(2)]
}

// The counts at the end of that walk, worked out on paper.
pub table sample_count(first: Dog, second: Dog) -> Int {
  :alfie   | :biscuit              => 3
  :alfie   | :clover               => -2
  :alfie   | :dot or :echo         => -1
  :alfie   | :fig                  => 1
  :biscuit | :dot or :echo or :fig => -1
  :clover  | :dot                  => -1
  :clover  | :echo or :fig         => 1
  :dot     | :echo                 => 2
  :echo    | :fig                  => -2
  _        | _                     => 0
}

test "a whole walk ends with the counts that were worked out on paper" {
  braid = Braid.after(sample_walk())
  for pair in dogs.all_pairs() {
    expect braid.count(pair) == sample_count(pair.first, pair.second)
  }
}

test "a count follows its two dogs, wherever they have got to" {
  braid = Braid.after([over(0), under(1), over(2), over(2), under(0)])
  expect braid.lineup == [:clover, :biscuit, :alfie, :dot, :echo, :fig]
  expect braid.knots.map(knot => knot.title()) == [
    "Alfie over Biscuit",
    "Alfie under Clover",
    "Alfie over Dot",
    "Dot over Alfie",
    "Biscuit under Clover",
  ]
  expect braid.count(Pair(:alfie, :biscuit)) == 1
  expect braid.count(Pair(:alfie, :clover)) == -1
  expect braid.count(Pair(:alfie, :dot)) == 2
  expect braid.count(Pair(:clover, :dot)) == 0
}

test "a crossing can't be undone at once, but can be a turn later" {
  expect not Braid.after([over(2)]).allows(under(2))
  expect not Braid.after([under(2)]).allows(over(2))
  expect Braid.after([over(2)]).allows(over(2))
  expect Braid.after([over(2), over(0)]).allows(under(2))
}

test "there are ten crossings to open with, and always nine after that" (
  crossings: List<Crossing>,
) {
  expected = if crossings.is_empty() { 10 } else { 9 }
  expect Set.of(Braid.after(crossings).allowed_crossings()).size == expected
}

test "two dogs have changed sides just when their count is odd" (crossings: List<Crossing>) {
  braid = Braid.after(crossings)
  for pair in dogs.all_pairs() {
    leftmost = braid.lineup.first_where(dog => pair.has(dog))
    expect (leftmost == pair.second) == (braid.count(pair) % 2 != 0)
  }
}
