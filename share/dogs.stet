// The six dogs, and the pairs that they make.

// They set off in this order, from the walker's left to their right.
pub table Dog | title: Str {
  alfie       | "Alfie"
  biscuit     | "Biscuit"
  clover      | "Clover"
  dot         | "Dot"
  echo        | "Echo"
  fig         | "Fig"
}

// Two different dogs. They're kept in order, so that there's only one way to write each pair.
pub data Pair { first: Dog, second: Dog } where Int(first) < Int(second)

pub fn Pair.new(one: Dog, other: Dog) -> Pair {
  require one != other
  claim result.has(one) and result.has(other)

  if Int(one) < Int(other) {
    Pair { first: one, second: other }
  } else {
    Pair { first: other, second: one }
  }
}

pub fn Pair.has(self, dog: Dog) -> Bool { @first == dog or @second == dog }

pub fn Pair.title(self) -> Text { "{@first.title} & {@second.title}" }

pub fn all_pairs() -> List<Pair> {
  claim every i in 0..result.size {
    every j in 0..i { result[i] != result[j] }
  }

  var pairs = List<Pair>()
  for i, first in Dog.all {
    for second in Dog.all[i + 1..] { pairs.push(Pair { first, second }) }
  }

  pairs
}

expect all_pairs().size == 15 and Set.of(all_pairs()).size == 15
expect Pair(:fig, :alfie).title() == "Alfie & Fig"
