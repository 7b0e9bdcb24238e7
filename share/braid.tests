pub fn over(gap: Gap) -> Crossing { Crossing { gap, way: :over } }
pub fn under(gap: Gap) -> Crossing { Crossing { gap, way: :under } }

test "a count follows its two dogs, wherever they have got to" {
  braid = Braid.after([over(0), under(1), over(2), over(2), under(0)])
  expect braid.lineup == [:clover, :biscuit, :alfie, :dot, :echo, :fig]
  expect braid.knots.map(knot => knot.title()) == [
    "Alfie over Biscuit",
    "Alfie under Clover",
    "Alfie over Dot",
    "Dot over Alfie",
    "Biscuit under Clover",
  ]
  expect braid.count(Pair(:alfie, :biscuit)) == 1
  expect braid.count(Pair(:alfie, :clover)) == -1
  expect braid.count(Pair(:alfie, :dot)) == 2
  expect braid.count(Pair(:clover, :dot)) == 0
}

test "a crossing can't be undone at once, but can be a turn later" {
  expect not Braid.after([over(2)]).allows(under(2))
  expect not Braid.after([under(2)]).allows(over(2))
  expect Braid.after([over(2)]).allows(over(2))
  expect Braid.after([over(2), over(0)]).allows(under(2))
}

test "there are ten crossings to open with, and always nine after that" (
  crossings: List<Crossing>,
) {
  expected = if crossings.is_empty() { 10 } else { 9 }
  expect Set.of(Braid.after(crossings).allowed_crossings()).size == expected
}

test "two dogs have changed sides just when their count is odd" (crossings: List<Crossing>) {
  braid = Braid.after(crossings)
  for pair in dogs.all_pairs() {
    leftmost = braid.lineup.first_where(dog => pair.has(dog))
    expect (leftmost == pair.second) == (braid.count(pair) % 2 != 0)
  }
}
