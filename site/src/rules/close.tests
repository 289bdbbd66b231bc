import ./gauge { Percent, Settings, learn }
import ./helpers { pour_of, single, with_castings }
import ./pour { Casting, Match, positions }
import ./proposals { propose }

// Three confirmed pairs come after these pieces, and teach a multiple of 10.
fn taught(waxes: [(Str, Int)], castings: [(Str, Int)]) -> Pour {
  var pour = pour_of(waxes + [("T", 1); 3], castings + [("T", 10); 3])
  for at in 0..3 {
    pour.confirm(single(castings.size + at, waxes.size + at), :sound)
  }

  pour
}

fn proposals_at(pour: Pour, tolerance: Percent) -> Proposals {
  propose(pour, learn(pour, Settings { tolerance }))
}

fn close(pour: Pour, tolerance: Percent = 5) -> List<Pairing> {
  close_pairings(pour, learn(pour, Settings { tolerance }), proposals_at(pour, tolerance))
    .sorted_by(it => it.casting)
}

fn is_proposed(pour: Pour, pairing: Pairing, tolerance: Percent = 5) -> Bool {
  proposals_at(pour, tolerance).clear.any(it => it.pairing == pairing)
}

test "2% is rounded as the page rounds it, whatever the tolerance" {
  tolerance: Percent = each(2, 5, 15)
  expect close(taught([("A1", 1000)], [("", each(9795, 10204))]), tolerance) == [single(0, 0)]
  expect close(taught([("A1", 1000)], [("", each(9794, 10205))]), tolerance) == []
}

test "a close casting has no mark, or part of one that fits" {
  expect close(taught([("A1", 100)], [(each("", "?", "A?", "?1"), 1000)])) == [single(0, 0)]
}

test "a whole mark, a misread one or two marks aren't close, though they're proposed" {
  pour = taught([("A1", 100)], [(each("A1", "Z9", "Z?", "A??", "A?+?", "?+?", "A?+?1"), 1000)])
  expect is_proposed(pour, single(0, 0)) and close(pour) == []
}

test "a short pour, a join and an outlier don't count toward the three pairs" {
  var pour = pour_of(
    [("A1", 70), ("A2", 100), ("A3", 200), ("A4", 300), ("A5", 400), ("A6", 500), ("A7", 900)],
    [("", 700), ("A2", 1000), ("A3", 2000), ("A4", 3000), ("A5+A6", 9000), ("A7", 12000)],
  )
  for at in [1, 2] { pour.confirm(single(at, at), :sound) }
  pour.confirm(single(3, 3), :short)
  pour.confirm(Pairing { casting: 4, wax: 4, second: 5 }, :sound)
  pour.confirm(single(5, 6), :sound)
  expect close(pour) == []
  pour.unmatch(3)
  pour.confirm(single(3, 3), :sound)
  expect close(pour) == [single(0, 0)]
}

test "a tie waits for her, even if just one of its options is within 2%" {
  pour = each(
    taught([("A1", 1000), ("A2", 1022)], [("", 10000)]),
    taught([("A1", 1000)], [("", 10000), ("", 10250)]),
    taught([("A1", 1000)], [("", 10000), ("", 10100)]),
  )
  expect proposals_at(pour, 5).tied.size == 2 and close(pour) == []
}

// At a tolerance of 2%, a casting of 10,000 g is clearly the first of these, and 1.8% off the
// second.
const near_waxes: List<(Str, Int)> = [("A1", 1000), ("B1", 1018)]

test "a casting within 2% of a second wax isn't close, though it's proposed" {
  pour = taught(near_waxes, [("", 10000)])
  expect is_proposed(pour, single(0, 0), tolerance: 2) and close(pour, tolerance: 2) == []
}

test "the second wax is left aside if it's proposed, confirmed, ruled out or of another mark" {
  var pour = taught(near_waxes, [("", 10000), ("B1", each(10180, 7000))])
  expect close(pour, tolerance: 2) == [single(0, 0)]
  pour.confirm(single(1, 1), :short)
  expect close(pour, tolerance: 2) == [single(0, 0)]

  pour = taught(near_waxes, [("", 10000)])
  pour.rule_out(single(0, 1))
  expect close(pour, tolerance: 2) == [single(0, 0)]
  expect close(taught(near_waxes, [("A?", 10000)]), tolerance: 2) == [single(0, 0)]
}

test "a replaced wax is left aside, and so is its fresh one for a casting that was already listed" {
  var pour = taught(near_waxes, [("", 10000)])
  pour.record_fresh_wax(1, 1_018_000)
  expect close(pour, tolerance: 2) == [single(0, 0)]

  pour = taught(near_waxes, [])
  pour.record_fresh_wax(1, 1_018_000)
  expect close(with_castings(pour, [("", 10000)]), tolerance: 2) == []
}

test "a wax that's kept for a tie between better marks is left aside" {
  rival = each(("B1", 10180), ("B1", 7000), ("B?", 10180))
  pour = taught(near_waxes, [("", 10000), rival, rival])
  expect close(pour, tolerance: each(2, 5)) == [single(0, 0)]
}

test "a wax in a tie between castings with no better marks still counts" {
  rival = each(("", 10300), ("", 7000), ("B?", 7000))
  pour = taught(near_waxes, [("", 10000), rival, rival])
  expect is_proposed(pour, single(0, 0), tolerance: 2) and close(pour, tolerance: 2) == []
}

test "an edition's wax still counts if the casting that shows its mark can't cover it" {
  pour = taught([("F1", 100), ("A1", 100), ("A1", 100)], [("", 1000), ("A1", 700)])
  expect is_proposed(pour, single(0, 0)) and close(pour) == []
}

test "an edition's wax still counts if only castings with worse marks fill out its tie" {
  pour = taught(
    [("A2", 1000), ("A1", 1000), ("A1", 1000), ("A1", 1000)],
    [("A?", 10000), ("A1", 10310), ("", 10000), ("", 10000)],
  )
  expect is_proposed(pour, single(0, 0), tolerance: 2) and close(pour, tolerance: 2) == []
}

// A plain model of the ticket. The weights are about 1.5% apart, so that waxes are often rivals.
type Rung = Int where 0 <= it <= 11
type Piece = Int where 0 <= it <= 3

type Step =
  | rule_out(Piece, Piece)
  | confirm(Piece, Piece)
  | recast(Piece)
  | add_casting(Rung)
  | wait

fn drawn_pour(waxes: [(u8, Rung)], castings: [(u8, Rung)], steps: [Step]) -> Pour {
  wax_marks = ["A1", "A2", "B1", "B2", ""]
  bench_marks = ["", "", "", "", "A?", "B?", "?1", "A1", "B1", "A?+?"]
  var pour = taught(
    waxes.map(((mark, rung)) => (wax_marks[mark % 5], 1000 + 15 * rung)),
    castings.map(((mark, rung)) => (bench_marks[mark % 10], 10000 + 155 * rung)),
  )
  for step in steps {
    match step {
      :rule_out(casting, wax) => pour.rule_out(single(casting, wax))
      :confirm(casting, wax) => pour.confirm(single(casting, wax), :short)
      :recast(line) => pour.record_fresh_wax(pour.newest_wax(line), pour.waxes[line].weight)
      :add_casting(rung) => pour = with_castings(pour, [("", 10000 + 155 * rung)])
      :wait => {}
    }
  }

  pour
}

// The waxes within 2% of a casting with no whole mark, apart from those that are plainly left
// aside.
fn waxes_in_reach(pour: Pour, casting: Int, proposed: [Pairing]) -> List<Int> {
  Casting { mark, weight, .. } = pour.castings[casting]
  positions(pour.waxes.size).filter(at => {
    wax = pour.waxes[at]
    parts = if wax.mark.is_empty() { [] } else { ["{wax.mark[..1]}?", "?{wax.mark[1..]}"] }
    (mark.is_empty() or parts.has(mark))
      and 9795 * wax.weight <= 1000 * weight < 10205 * wax.weight
      and pour.can_confirm(single(casting, at))
      and not proposed.any(it => it.casting != casting and it.has_wax(at))
      and not pour.ruled_out.has(single(casting, at))
      and not pour.was_listed_before(casting, at)
  })
}

// What the page offers if she says that a proposal isn't it.
fn next_offers(take pour: Pour, pairing: Pairing, tolerance: Percent) -> List<Pairing> {
  pour.rule_out(pairing)
  proposals = proposals_at(pour, tolerance)
  (proposals.clear + proposals.tied).map(it => it.pairing)
}

test "a casting is close if it's proposed for the one wax in reach that the page would offer it" (
  waxes: [(u8, Rung); 4],
  castings: [(u8, Rung); 4],
  steps: [Step; 3],
) {
  expect_as_modeled(drawn_pour(waxes, castings, steps), each(2, 3, 5))
}

// Random pours seldom have a tie beside a close casting.
test "so is one beside any two castings that want a wax in its reach" {
  first = (each("", "B?", "B1"), each(7000, 10180, 10300))
  second = (each("", "B?", "B1"), each(7000, 10180, 10300))
  waxes = near_waxes + [(each("B1", "B2"), each(1018, 5000))]
  expect_as_modeled(taught(waxes, [(each("", "?1"), 10000), first, second]), each(2, 5))
}

fn expect_as_modeled(pour: Pour, tolerance: Percent) {
  proposals = proposals_at(pour, tolerance)
  proposed = proposals.clear.map(it => it.pairing)
  found = close(pour, tolerance)
  expect pour.with_sound_matches(found).matches
    == pour.matches + found.map(pairing => Match { pairing, verdict: :sound })

  expect found.all(it => proposed.has(it))
  for pairing in proposed {
    in_reach = waxes_in_reach(pour, pairing.casting, proposed)
    is_in_reach = not pairing.is_joined() and in_reach.has(pairing.wax)
    if is_in_reach and in_reach.size == 1 { expect found.has(pairing) }
    if not found.has(pairing) { continue }

    expect is_in_reach
    offers = next_offers(pour, pairing, tolerance)
    for wax in in_reach.filter(it => it != pairing.wax) {
      expect proposals.tied.any(it => it.pairing.has_wax(wax))
      expect not offers.has(single(pairing.casting, wax))
    }
  }
}
