// Crossings, and the braid that they make of the leashes. Left and right are always the walker's.
import json { Json }
import ./dogs { Dog, Pair }

pub const crossings_in_a_walk = 18

// The space between two neighbors. Gap 0 is between the two dogs on the far left.
pub type Gap = Int where 0 <= it <= 4

// How the left dog's leash passes the right dog's.
pub table Way | twist: Int {
  over        | 1
  under       | -1
}

pub data Crossing { gap: Gap, way: Way }

pub Crossing is Json

// After a crossing, the dog that was on the left is on the right. So it's the opposite way that
// keeps the same leash on top, and lets the two slide apart again.
pub fn Crossing.undoes(self, previous: Crossing) -> Bool {
  @gap == previous.gap and @way != previous.way
}

// A crossing that has been made, with its two dogs as they stood before it.
pub data Knot { left: Dog, right: Dog, crossing: Crossing } where left != right

pub fn Knot.pair(self) -> Pair { Pair(@left, @right) }

pub fn Knot.title(self) -> Text { "{@left.title} {@crossing.way.name} {@right.title}" }

pub type Braid { pub readonly lineup: [Dog; 6], pub readonly knots: List<Knot> }
  // No dog is in two places, and so none is ever lost.
  claim every i in 0..6 {
    every j in 0..i { @lineup[i] != @lineup[j] }
  }

pub fn Braid.new() -> Braid {
  claim every pair: Pair { result.count(pair) == 0 }

  Braid { lineup: [:alfie, :biscuit, :clover, :dot, :echo, :fig], knots: [] }
}

pub fn Braid.after(crossings: [Crossing]) -> Braid {
  claim result.knots.map(knot => knot.crossing) == crossings
  claim every place in 0..6 { result.lineup[place] == dog_after(crossings, place) }
  claim every pair: Pair { result.count(pair) == count_after(crossings, pair) }
  claim names_its_dogs(result.knots, crossings)

  var braid = Braid()
  for made, crossing in crossings {
    invariant braid.knots.map(knot => knot.crossing) == crossings[..made]
    invariant every place in 0..6 { braid.lineup[place] == dog_after(crossings[..made], place) }
    invariant every pair: Pair { braid.count(pair) == count_after(crossings[..made], pair) }
    invariant names_its_dogs(braid.knots, crossings)

    braid.cross(crossing)
  }

  braid
}

// Who stands at `place` after these crossings, found by following that leash back to the start.
// This and `count_after` restate the brief, so they mustn't use a Braid.
spec fn dog_after(crossings: [Crossing], place: Int) -> Dog {
  require 0 <= place < 6

  last = crossings.last() else return Dog.all[place]
  earlier = crossings[..crossings.size - 1]
  if place == last.gap { return dog_after(earlier, place + 1) }
  dog_after(earlier, if place == last.gap + 1 { place - 1 } else { place })
}

// Each crossing of the pair's two dogs adds one if it's over, and subtracts one if it's under.
spec fn count_after(crossings: [Crossing], pair: Pair) -> Int {
  last = crossings.last() else return 0
  earlier = crossings[..crossings.size - 1]
  is_theirs = pair.has(dog_after(earlier, last.gap)) and pair.has(dog_after(earlier, last.gap + 1))
  count_after(earlier, pair) + if not is_theirs { 0 } else if last.way == :over { 1 } else { -1 }
}

// Each knot has the two dogs who stood either side of its gap when it was made.
spec fn names_its_dogs(knots: [Knot], crossings: [Crossing]) -> Bool {
  knots.size <= crossings.size and every made in 0..knots.size {
    knots[made].left == dog_after(crossings[..made], crossings[made].gap)
      and knots[made].right == dog_after(crossings[..made], crossings[made].gap + 1)
  }
}

// The knot that this crossing would make next.
pub fn Braid.knot(self, crossing: Crossing) -> Knot {
  Knot { left: @lineup[crossing.gap], right: @lineup[crossing.gap + 1], crossing }
}

pub fn Braid.cross(edit self, crossing: Crossing) {
  spec gap = crossing.gap
  spec left = old @lineup[gap]
  spec right = old @lineup[gap + 1]

  // The two neighbors swap, and the other dogs stay where they were.
  claim @lineup[gap] == right and @lineup[gap + 1] == left
  claim every i in 0..6 { i == gap or i == gap + 1 or @lineup[i] == old @lineup[i] }

  // Over adds one to their count, under subtracts one, and no other count changes.
  spec change = if crossing.way == :over { 1 } else { -1 }
  claim every pair: Pair {
    @count(pair) == old @count(pair) + if pair.has(left) and pair.has(right) { change } else { 0 }
  }

  @knots.push(@knot(crossing))
  @lineup.swap(crossing.gap, crossing.gap + 1)
}

// The pair's count, with its sign.
pub fn Braid.count(self, pair: Pair) -> Int {
  @knots.sum(knot => if knot.pair() == pair { knot.crossing.way.twist } else { 0 })
}

// The rule against undoing. The page, the squirrel and the bots ask a Braid about it, and the
// server asks a Walk, so both are proved against this.
pub spec fn may_follow(crossings: [Crossing], next: Crossing) -> Bool {
  last = crossings.last() else return true
  next.gap != last.gap or next.way == last.way
}

pub fn Braid.allows(self, crossing: Crossing) -> Bool {
  claim result == may_follow(@knots.map(knot => knot.crossing), crossing)

  not (@knots.last() is some(last) and crossing.undoes(last.crossing))
}

pub fn Braid.allowed_crossings(self) -> List<Crossing> {
  claim every crossing: Crossing { result.has(crossing) == @allows(crossing) }

  // So nobody is ever left without a move, and no crossing is listed twice.
  claim result.size == if @knots.is_empty() { 10 } else { 9 }

  var allowed = List<Crossing>()
  for gap in 0..=4 {
    for way in Way.all {
      if @allows(Crossing { gap, way }) { allowed.push(Crossing { gap, way }) }
    }
  }

  allowed
}

// Nothing calls this. It proves that `undoes` is true of just those crossings that would put the
// dogs and their count back as they were, so the rule forbids neither too much nor too little.
pub fn undoing_is_going_back(start: Braid, first: Crossing, second: Crossing) -> Bool {
  claim result

  pair = start.knot(first).pair()
  var braid = copy start
  braid.cross(first)
  braid.cross(second)
  is_back = braid.lineup == start.lineup and braid.count(pair) == start.count(pair)
  second.undoes(first) == is_back
}
