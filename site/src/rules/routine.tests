import ./helpers { pour_of, single }
import ./proposals { propose }

test "a casting that's light beside the others isn't routine, though it fits the first guess" {
  pour = pour_of(
    [("A1", 100), ("A2", 200), ("A3", 300), ("A4", 50), ("A5", 900)],
    [("A1", 1030), ("A2", 2060), ("A3", 3090), ("A4", 460), ("", 9270)],
  )
  proposals = propose(pour, learn(pour, Settings {}))
  expect proposals.clear.size == 5
  expect routine_pairings(pour, Settings {}, proposals)
    == [single(0, 0), single(1, 1), single(2, 2)]
}
