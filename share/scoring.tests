import ./braid { over, under }

test "a score ignores the sign of each count, and can be below zero" {
  // Alfie and Biscuit end on -1, and Echo and Fig on +3.
  braid = Braid.after([under(0), over(4), over(4), over(4)])
  (left, right) = (Pair(:alfie, :biscuit), Pair(:echo, :fig))
  expect Hand { entwine: left, apart: right }.score(braid) == -2
  expect Hand { entwine: right, apart: left }.score(braid) == 2
}

test "twists in opposite directions cancel" {
  braid = Braid.after([over(0), over(4), under(0)])
  expect twists(braid, Pair(:alfie, :biscuit)) == 0
}

test "players who tie share a place" {
  scores = [-1, 3, -2, 3]
  expect scores.map(score => place(score, scores)) == [3, 1, 4, 1]
}
