import ./braid { over, under }

test "a score ignores the sign of each count, and can be below zero" {
  // Alfie and Biscuit end on -1, and Echo and Fig on +3.
  braid = Braid.after([under(0), over(4), over(4), over(4)])
  (left, right) = (Pair(:alfie, :biscuit), Pair(:echo, :fig))
  expect Hand { entwine: left, apart: right }.score(braid) == -2
  expect Hand { entwine: right, apart: left }.score(braid) == 2
}

test "twists in opposite directions cancel" {
  braid = Braid.after([over(0), over(4), under(0)])
  expect twists(braid, Pair(:alfie, :biscuit)) == 0
}

test "players who tie share a place" {
  scores = [-1, 3, -2, 3]
  expect scores.map(score => place(score, scores)) == [3, 1, 4, 1]
}

test "each seat's standing has its own hand, and a tie for second leaves no third" {
  // Alfie and Biscuit end on -1, Echo and Fig on +3, and every other pair on 0.
  braid = Braid.after([under(0), over(4), over(4), over(4)])
  hands = [
    Hand { entwine: Pair(:clover, :dot), apart: Pair(:alfie, :fig) },
    Hand { entwine: Pair(:biscuit, :dot), apart: Pair(:alfie, :biscuit) },
    Hand { entwine: Pair(:echo, :fig), apart: Pair(:dot, :echo) },
    Hand { entwine: Pair(:alfie, :dot), apart: Pair(:clover, :fig) },
  ]

  expect standings(hands, braid) == [
    Standing { seat: 0, hand: hands[0], score: 0, place: 2 },
    Standing { seat: 1, hand: hands[1], score: -1, place: 4 },
    Standing { seat: 2, hand: hands[2], score: 3, place: 1 },
    Standing { seat: 3, hand: hands[3], score: 0, place: 2 },
  ]
}
