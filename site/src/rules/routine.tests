import ./helpers { pour_of, single }
import ./proposals { propose }

test "a casting that's light beside the others isn't routine, though it fits the first guess" {
  pour = pour_of(
    [("A1", 100), ("A2", 200), ("A3", 300), ("A4", 50), ("A5", 900)],
    [("A1", 1030), ("A2", 2060), ("A3", 3090), ("A4", 460), ("", 9270)],
  )
  proposals = propose(pour, learn(pour, Settings {}))
  expect proposals.clear.size == 5
  expect routine_pairings(pour, Settings {}, proposals)
    == [single(0, 0), single(1, 1), single(2, 2)]
}

test "a large short pour can't pull the multiple down and let a small one through" {
  pour = pour_of(
    [("A1", 1000), ("A2", 1000), ("A3", 1000), ("A4", 1000), ("A5", 100)],
    [("A1", 10500), ("A2", 10500), ("A3", 10500), ("A4", 9100), ("A5", 980)],
  )

  // All five would teach 10.14, which A5 fits. Without A4 they teach 10.48, and it's 6.5% light.
  expect routine_pairings(pour, Settings {}, propose(pour, learn(pour, Settings {})))
    == [single(0, 0), single(1, 1), single(2, 2)]
}

test "a casting with two marks isn't routine, even if there's no wax to join" {
  pour = pour_of([("A1", 100), ("B1", 50)], [("A1+?", 1000), ("B1", 500)])
  proposals = propose(pour, learn(pour, Settings {}))
  expect proposals.clear.size == 2
  expect routine_pairings(pour, Settings {}, proposals) == [single(1, 1)]
}

test "two casts of an edition aren't routine, though their marks and weights agree" {
  pour = pour_of([("A1", 100), ("A1", 101), ("A2", 50)], [("A1", 1000), ("A1", 1010), ("A2", 500)])
  expect routine_pairings(pour, Settings {}, propose(pour, learn(pour, Settings {})))
    == [single(2, 2)]
}
