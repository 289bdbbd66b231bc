import ./helpers { pour_of, single }
import ./pour { positions }
import ./proposals { propose }

test "a casting that's light beside the others isn't routine, though it fits the first guess" {
  pour = pour_of(
    [("A1", 100), ("A2", 200), ("A3", 300), ("A4", 50), ("A5", 900)],
    [("A1", 1030), ("A2", 2060), ("A3", 3090), ("A4", 460), ("", 9270)],
  )
  proposals = propose(pour, learn(pour, Settings {}))
  expect proposals.clear.size == 5
  expect routine_pairings(pour, Settings {}, proposals)
    == [single(0, 0), single(1, 1), single(2, 2)]
}

test "a large short pour can't pull the multiple down and let a small one through" {
  pour = pour_of(
    [("A1", 1000), ("A2", 1000), ("A3", 1000), ("A4", 1000), ("A5", 100)],
    [("A1", 10500), ("A2", 10500), ("A3", 10500), ("A4", 9100), ("A5", 980)],
  )

  // All five would teach 10.14, which A5 fits. Without A4 they teach 10.48, and it's 6.5% light.
  expect routine_pairings(pour, Settings {}, propose(pour, learn(pour, Settings {})))
    == [single(0, 0), single(1, 1), single(2, 2)]
}

test "a casting with two marks isn't routine, even if there's no wax to join" {
  pour = pour_of([("A1", 100), ("B1", 50)], [("A1+?", 1000), ("B1", 500)])
  proposals = propose(pour, learn(pour, Settings {}))
  expect proposals.clear.size == 2
  expect routine_pairings(pour, Settings {}, proposals) == [single(1, 1)]
}

test "two casts of an edition aren't routine, though their marks and weights agree" {
  pour = pour_of([("A1", 100), ("A1", 101), ("A2", 50)], [("A1", 1000), ("A1", 1010), ("A2", 500)])
  expect routine_pairings(pour, Settings {}, propose(pour, learn(pour, Settings {})))
    == [single(2, 2)]
}

// Bronze per 100 g of wax.
type Yield = Int where 800 <= it <= 1200
type Hundreds = Int where 1 <= it <= 200
type Few = Int where 0 <= it <= 4

// The first four pairs agree exactly, and she has confirmed some of those herself.
test "the button goes by what most pairs agree on, however heavy the others are" (
  agreed: Yield,
  others: [(Hundreds, Yield); 3],
  confirmed: Few,
) {
  pairs = [1, 2, 3, 4].map(hundreds => (hundreds, Int(agreed)))
    + others.map(((hundreds, own)) => (Int(hundreds), Int(own)))
  marks = ["A1", "A2", "A3", "A4", "A5", "A6", "A7"]
  var pour = pour_of(
    positions(7).map(at => (marks[at], 100 * pairs[at].0)),
    positions(7).map(at => (marks[at], pairs[at].0 * pairs[at].1)),
  )
  for at in 0..confirmed { pour.confirm(single(at, at), :sound) }

  passed = routine_pairings(pour, Settings {}, propose(pour, learn(pour, Settings {})))
  expect passed.all(it => 9495 * agreed <= 10_000 * pairs[it.wax].1 < 10_505 * agreed)
  if confirmed > 0 or 900 <= agreed <= 1100 {
    for at in confirmed..4 { expect passed.has(single(at, at)) }
  }
}
