// Each seat's total, walks won and place.
fn added_up(walks: List<List<Int>>) -> List<(Int, Int, Int)> {
  tallies(3, walks).map(tally => (tally.total, tally.wins, tally.place))
}

test "between equal totals, more walks won is ahead, and a shared win counts" {
  expect added_up([[5, 1, -1], [-2, 1, 0]]) == [(3, 1, 1), (2, 1, 2), (-1, 0, 3)]
  expect added_up([[5, 1, -1], [-2, 1, 0], [1, 2, 2]]) == [(4, 1, 2), (4, 2, 1), (1, 1, 3)]
}

test "a higher total is ahead of more walks won" {
  expect added_up([[5, 0, 0], [0, 1, -1], [0, 1, 0]]) == [(5, 1, 1), (2, 2, 2), (-1, 0, 3)]
}

test "players who are still level share a place" {
  expect added_up([[2, 0, 1], [0, 2, 0]]) == [(2, 1, 1), (2, 1, 1), (1, 0, 3)]
  expect added_up([]) == [(0, 0, 1), (0, 0, 1), (0, 0, 1)]
}

// The total and the place that `seat` is told, and whether they'd share it.
fn told(walks: List<List<Int>>, seat: Size, score: Int) -> (Int, Int, Bool) {
  Outlook { total, place, is_shared } = outlook(tallies(3, walks), seat, score)
  (total, place, is_shared)
}

test "a score in the walk in play moves a player past the others' totals, either way" {
  // The totals are 3, 2 and -1, and the walks won 1, 1 and 0.
  walks: List<List<Int>> = [[5, 1, -1], [-2, 1, 0]]
  expect [2, 1, 0, -3, -4].map(score => told(walks, 1, score))
    == [(4, 1, false), (3, 1, true), (2, 2, false), (-1, 2, false), (-2, 3, false)]
}

test "a player who draws level is still behind someone who has won more finished walks" {
  expect [3, 4, 5].map(score => told([[5, 1, -1], [-2, 1, 0]], 2, score))
    == [(2, 3, false), (3, 2, false), (4, 1, false)]
}

test "a player is neither behind nor level with their own row" {
  expect [0, -1].map(score => told([[5, 1, -1]], 0, score)) == [(5, 1, false), (4, 1, false)]
}

test "any place can be shared, even before a walk has finished" {
  expect [1, 0, -1].map(score => told([], 2, score))
    == [(1, 1, false), (0, 1, true), (-1, 3, false)]
  expect told([[5, 1, -1]], 2, 2) == (1, 2, true)
}
