import ./helpers { pour_of, single }
import ./pour { positions }
import ./proposals { propose }

fn proposals_for(pour: Pour) -> Proposals { propose(pour, learn(pour, Settings {})) }

fn routine(pour: Pour) -> List<Pairing> { routine_pairings(pour, Settings {}, proposals_for(pour)) }

test "a casting that's light beside the others isn't routine, though it fits the first guess" {
  pour = pour_of(
    [("A1", 100), ("A2", 200), ("A3", 300), ("A4", 50), ("A5", 900)],
    [("A1", 1030), ("A2", 2060), ("A3", 3090), ("A4", 460), ("", 9270)],
  )
  expect proposals_for(pour).clear.size == 5
  expect routine(pour) == [single(0, 0), single(1, 1), single(2, 2)]
}

test "a large short pour can't pull the multiple down and let a small one through" {
  pour = pour_of(
    [("A1", 1000), ("A2", 1000), ("A3", 1000), ("A4", 1000), ("A5", 100)],
    [("A1", 10500), ("A2", 10500), ("A3", 10500), ("A4", 9100), ("A5", 980)],
  )

  // All five would teach 10.14, which A5 fits. By the 10.50 that most agree on, it's 6.7% light.
  expect routine(pour) == [single(0, 0), single(1, 1), single(2, 2)]
}

test "a casting with two marks isn't routine, even if there's no wax to join" {
  pour = pour_of([("A1", 100), ("B1", 50)], [("A1+?", 1000), ("B1", 500)])
  expect proposals_for(pour).clear.size == 2
  expect routine(pour) == [single(1, 1)]
}

test "two casts of an edition aren't routine, though their marks and weights agree" {
  pour = pour_of([("A1", 100), ("A1", 101), ("A2", 50)], [("A1", 1000), ("A1", 1010), ("A2", 500)])
  expect routine(pour) == [single(2, 2)]
}

test "a body that just fits can't pull the multiple away from those that agree" {
  pour = pour_of([("A1", 5000), ("A2", 10), ("A3", 20)], [("A1", 47500), ("A2", 100), ("A3", 200)])
  expect routine(pour) == [single(1, 1), single(2, 2)]
}

test "nothing is routine until more than half agree, leaving out her short pours" {
  var pour = pour_of(
    [("A1", 100), ("A2", 200), ("A3", 300), ("A4", 400)],
    [("A1", 700), ("A2", 1820), ("A3", 3000), ("A4", 4000)],
  )
  expect routine(pour) == []
  pour.confirm(single(0, 0), :short)
  expect routine(pour) == [single(2, 2), single(3, 3)]
}

// Bronze per 100 g of wax.
type Yield = Int where 800 <= it <= 1200
type Hundreds = Int where 1 <= it <= 200
type Few = Int where 0 <= it <= 4

// The first four pairs agree exactly, and she has confirmed some of those herself.
test "the button goes by what most pairs agree on, however heavy the others are" (
  agreed: Yield,
  others: [(Hundreds, Yield); 3],
  confirmed: Few,
) {
  pairs = [1, 2, 3, 4].map(hundreds => (hundreds, Int(agreed)))
    + others.map(((hundreds, own)) => (Int(hundreds), Int(own)))
  marks = ["A1", "A2", "A3", "A4", "A5", "A6", "A7"]
  var pour = pour_of(
    positions(7).map(at => (marks[at], 100 * pairs[at].0)),
    positions(7).map(at => (marks[at], pairs[at].0 * pairs[at].1)),
  )
  for at in 0..confirmed { pour.confirm(single(at, at), :sound) }

  passed = routine(pour)
  expect passed.all(it => 9495 * agreed <= 10_000 * pairs[it.wax].1 < 10_505 * agreed)
  if learn(pour, Settings {}).fit(pour, single(3, 3)) == :fits {
    for at in confirmed..4 { expect passed.has(single(at, at)) }
  }
}
