import ./helpers { single }

// Each entry is a casting, a wax and a doubt.
fn winners_of(entries: [(Int, Int, Int)]) -> List<Pairing> {
  candidates =
    entries.map(((casting, wax, doubt)) => Candidate { pairing: single(casting, wax), doubt })
  clear_winners(candidates, 30).map(winner => winner.pairing)
}

test "a candidate has to lead by the whole margin" {
  expect winners_of([(0, 0, 35), (0, 1, 5)]) == [single(0, 1)]
  expect winners_of([(0, 0, 34), (0, 1, 5)]) == []
  expect winners_of([(0, 0, 34), (1, 0, 5)]) == []
}

test "a rival that has lost its wax to a better casting no longer counts" {
  expect winners_of([(0, 0, 40), (0, 1, 40), (1, 1, 0)]) == [single(1, 1), single(0, 0)]
}

test "a wax that two castings tie for doesn't go to a third" {
  expect winners_of([(0, 0, 0), (1, 0, 0), (2, 0, 50)]) == []
}

test "the order of the candidates never decides" (drawn: List<(u8, u8, u8)>) {
  entries = drawn.map(((casting, wax, doubt)) => (Int(casting % 6), Int(wax % 6), Int(doubt)))
  expect Set.of(winners_of(entries)) == Set.of(winners_of(entries.reversed()))
}
