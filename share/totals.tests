// Each seat's total, walks won and place.
fn added_up(walks: List<List<Int>>) -> List<(Int, Int, Int)> {
  tallies(3, walks).map(tally => (tally.total, tally.wins, tally.place))
}

test "between equal totals, more walks won is ahead, and a shared win counts" {
  expect added_up([[5, 1, -1], [-2, 1, 0]]) == [(3, 1, 1), (2, 1, 2), (-1, 0, 3)]
  expect added_up([[5, 1, -1], [-2, 1, 0], [1, 2, 2]]) == [(4, 1, 2), (4, 2, 1), (1, 1, 3)]
}

test "a higher total is ahead of more walks won" {
  expect added_up([[5, 0, 0], [0, 1, -1], [0, 1, 0]]) == [(5, 1, 1), (2, 2, 2), (-1, 0, 3)]
}

test "players who are still level share a place" {
  expect added_up([[2, 0, 1], [0, 2, 0]]) == [(2, 1, 1), (2, 1, 1), (1, 0, 3)]
  expect added_up([]) == [(0, 0, 1), (0, 0, 1), (0, 0, 1)]
}
