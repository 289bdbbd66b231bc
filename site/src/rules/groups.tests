import ./helpers { joined, pour_of, single }

test "a chain of pairings is one group, and every other piece has its own" {
  pour = pour_of([("", 1); 5], [("", 1); 4])
  expect groups(pour, [single(3, 4), joined(1, 2, 4), single(2, 3), single(3, 0)]) == [
    Group { waxes: [0, 2, 4], castings: [1, 3] },
    Group { waxes: [1], castings: [] },
    Group { waxes: [3], castings: [2] },
    Group { waxes: [], castings: [0] },
  ]
}

expect groups(pour_of([], []), []).is_empty()
