import ./helpers { joined, pour_of, single, with_castings }
import ./pour { Pairing }

const tenfold = Gauge { multiple: 10.00, tolerance: 50 }

fn clear(pour: Pour) -> List<Pairing> {
  propose(pour, tenfold).clear.map(it => it.pairing).sorted_by(it => it.casting)
}

fn tied(pour: Pour) -> List<Pairing> { propose(pour, tenfold).tied.map(it => it.pairing) }

test "unmarked castings are identified by weight" {
  pour = pour_of([("A1", 100), ("A2", 300)], [("", 3100), ("", 980), ("", 20)])
  expect clear(pour) == [single(0, 1), single(1, 0)] and tied(pour) == []
}

test "a mark outranks a closer weight, even if only part of it can be read" {
  pour = pour_of([("A1", 100), ("B1", 104)], [(each("b-1", "B?"), 1000), ("", 1040)])
  expect clear(pour) == [single(0, 1), single(1, 0)]
}

test "two hands wait for her, and deciding one proposes the other" {
  var pour = pour_of([("A1", 100), ("A2", 102)], [("A?", 1000), ("A?", 1020)])
  expect clear(pour) == [] and tied(pour).size == 4
  pour.confirm(single(0, 1), :sound)
  expect clear(pour) == [single(1, 0)] and tied(pour) == []
}

test "the edge of the tolerance doesn't choose between two hands" {
  pour = pour_of([("", 100), ("", 101)], [("", each(952, 1058, 552))])
  expect clear(pour) == [] and tied(pour) == [single(0, 0), single(0, 1)]
}

test "a light casting keeps the wax whose mark it shows" {
  expect clear(pour_of([("A1", 100)], [("", 1000), ("A1", 700)])) == [single(1, 0)]
}

test "an unmarked casting may be a short pour, unless nearly half is gone" {
  expect clear(pour_of([("A1", 100)], [("", 550)])) == [single(0, 0)]
  expect clear(pour_of([("A1", 100)], [("", 540)])) == []
  expect tied(pour_of([("A1", 100), ("A2", 130)], [("", 800)])) == [single(0, 0), single(0, 1)]
}

test "two sections and a gate are spotted, with or without their marks" {
  mark = each("", "A1", "A?", "A3", "A3+A1")
  expect clear(pour_of([("A1", 100), ("A2", 20), ("A3", 200)], [(mark, 3300)])) == [joined(0, 0, 2)]
}

test "a gate can only weigh so much, unless both marks can be read" {
  expect clear(pour_of([("A1", 100), ("A2", 200)], [("", 3400)])) == []
  expect clear(pour_of([("A1", 100), ("A2", 200)], [("A1+A2", 3400)])) == [joined(0, 0, 1)]
}

test "a heavy casting isn't joined to a wax that has a bronze of its own" {
  pour = pour_of([("A1", 100), ("A2", 30)], [("A1", 1300), ("", 300)])
  expect clear(pour) == [single(0, 0), single(1, 1)]
}

test "a pair of hands that both came out isn't offered to a stray" {
  pour = pour_of([("", 100), ("", 100)], [("", 1000), ("", 1000), ("", 700)])
  expect tied(pour) == [single(0, 0), single(0, 1), single(1, 0), single(1, 1)]
}

test "when one hand is short, both castings wait" {
  pour = pour_of([("", 100), ("", 100)], [("", 1000), ("", 700)])
  expect clear(pour) == [] and tied(pour).size == 4
}

test "a short hand waits too, though one hand is a near miss in another tie" {
  pour = pour_of([("", 100), ("", 102), ("", 104)], [("", 955), ("", 955), ("", 700)])
  expect clear(pour) == []
  expect tied(pour)
    == [single(0, 0), single(0, 1), single(1, 0), single(1, 1), single(2, 1), single(2, 2)]
}

test "a mark that no free wax has is taken as misread" {
  pour = pour_of([("A3", 100), ("A8", 300)], [("A3", 1000), (each("A3", "Z9"), 3000)])
  expect clear(pour) == [single(0, 0), single(1, 1)]
}

test "what she rules out gives way to the next best, until she reconsiders" {
  var pour = pour_of([("A3", 100), ("A8", 70)], [("A3", 700)])
  pour.rule_out(single(0, 0))
  expect clear(pour) == [single(0, 1)]
  pour.reconsider(0)
  expect clear(pour) == [single(0, 0)]
}

test "once she rules out a casting's two marks, their waxes are offered to the strays that fit" {
  var pour = pour_of([("A1", 100), ("A2", 250)], [("A1+A2", 9000), ("", 1000), ("", 2500)])
  expect clear(pour) == [joined(0, 0, 1)]
  pour.rule_out(joined(0, 0, 1))
  expect clear(pour) == [single(1, 0), single(2, 1)]
}

test "a casting with one mark keeps it when she rules out a join" {
  var pour = pour_of([("A1", 100), ("A2", 250)], [("A1", 3500)])
  pour.rule_out(joined(0, 0, 1))
  expect clear(pour) == [single(0, 0)]
}

test "a wax isn't missing while its whole mark is on a casting that has other marks too" {
  waxes = [("A1", 100), ("B2", 250), ("C3", 400)]
  expect tied(pour_of(waxes, [("A1+B2+C3", 7700)])) == [single(0, 0), single(0, 1), single(0, 2)]
  expect clear(pour_of(waxes, [("A1+B?", 4200)])) == [joined(0, 0, 1)]
}

test "two marks and the weight of both sections make a join, however small one is" (
  small: u8,
  gate: u8,
) {
  (first, second) = (each("A1", "A?", "?1"), each("A2", "A?", "??", "?"))
  ear = 1 + Int(small)
  weight = (1000 + ear) * (100 + Int(gate % 9)) / 10
  pour = pour_of([("A1", 1000), ("A2", ear)], [("{first}+{second}", weight)])
  expect clear(pour) == [joined(0, 0, 1)]
}

type Grams = Int where 20 <= it <= 3000
type Share = Int where 61 <= it <= 104

// Three sculptures each have a 1 and a 2, and the casting is a pour of the first one's.
test "a casting is offered its own waxes, and none of the same mark that it's far from" (
  weights: [Grams; 6],
  percent: Share,
) {
  waxes = List.filled_by(6, at => (["1", "2"][at % 2], Int(weights[at])))
  (mark, own) = each(("1", single(0, 0)), ("1+2", joined(0, 0, 1)))
  pour = pour_of(waxes, [(mark, own.waxes().sum(it => Int(weights[it])) * percent / 10)])

  offers = clear(pour) + tied(pour)
  expect offers.all(it => -750 < tenfold.deviation(pour, it) < 750)
  expect offers.has(own) or offers.any(it => tenfold.fit(pour, it) == :fits)
}

test "a joined casting is offered as both its sections, whether it's sound or short" (
  weights: [Grams; 2],
  percent: Share,
) {
  (first, second) = (each("B1", "B?", "?1"), each("B2", "B?", "?2", "?"))
  mark = each("{first}+{second}", "{second}+{first}")
  grams = (weights[0] + weights[1]) * percent / 10
  expect clear(pour_of([("B1", weights[0]), ("B2", weights[1])], [(mark, grams)]))
    == [joined(0, 0, 1)]
}

type Percent = Int where 1 <= it <= 300

test "unless it fits one, a casting ties between an edition's like waxes, whatever it weighs" (
  percent: Percent,
) {
  pour = pour_of([("B1", 200), ("B1", each(200, 215))], [("B1", 20 * percent)])
  if [single(0, 0), single(0, 1), joined(0, 0, 1)].all(it => tenfold.fit(pour, it) != :fits) {
    expect tied(pour) == [single(0, 0), single(0, 1)]
  }
}

test "however heavy a casting is for one wax, it doesn't tie with another that's far lighter" {
  pour = pour_of([("1", 110), ("1", 1500)], [("1", each(19_000, 22_000, 30_000, 60_000))])
  expect clear(pour) == [single(0, 1)]
}

fn unmarked(waxes: [u8], castings: [u8]) -> Pour {
  pour_of(waxes.map(it => ("", 100 + Int(it))), castings.map(it => ("", 900 + 13 * Int(it))))
}

test "weight never picks a wax over an unplaced one within 2% of it" (
  waxes: [u8; 8],
  castings: [u8; 7],
) {
  pour = unmarked(waxes, castings)
  proposed = clear(pour)
  for pairing in proposed.filter(it => not it.is_joined() and tenfold.fit(pour, it) == :fits) {
    chosen = pour.wax_weight(pairing)
    for at, wax in pour.waxes {
      if (wax.weight - chosen).abs() * 50 <= chosen { expect proposed.any(it => it.has_wax(at)) }
    }
  }
}

test "a wax is never called missing while a stray fits it" (waxes: [u8; 8], castings: [u8; 7]) {
  pour = unmarked(waxes, castings)
  offers = clear(pour) + tied(pour)
  for wax in 0..waxes.size {
    for casting in 0..castings.size {
      pairing = single(casting, wax)
      if tenfold.fit(pour, pairing) == :fits { expect offers.any(it => it.shares_piece(pairing)) }
    }
  }
}

test "if every casting came out within 2%, none is proposed for the wrong wax" (
  pieces: [(u16, u8); 20],
) {
  waxes = pieces.map(((size, _)) => ("", 100 + Int(size % 2000)))
  castings =
    pieces.map(((size, error)) => ("", (100 + Int(size % 2000)) * (980 + Int(error % 41)) / 100))
  pour = pour_of(waxes, castings)
  expect clear(pour).all(pairing => pairing == single(pairing.casting, pairing.casting))
  offers = clear(pour) + tied(pour)
  for at in 0..pieces.size { expect offers.has(single(at, at)) }
}

test "72 like panels whose pounds were read as kilograms don't freeze the page" {
  weights = List.filled_by(72, at => 150 + at * 37 % 100)
  pour = pour_of(weights.map(it => ("", it)), weights.map(it => ("", 21 * it)))
  expect propose(pour, Gauge { multiple: 10.00, tolerance: 100 }).clear == []
}

test "72 unmarked castings get their ties in good time, whatever their true multiple" {
  (spread, multiple) = (each(10, 100, 800), each(6, 10, 18, 20, 23))
  weights = List.filled_by(72, at => 150 + at * 37 % spread)
  pour = pour_of(weights.map(it => ("", it)), weights.map(it => ("", multiple * it)))
  tied = propose(pour, Gauge { multiple: 10.00, tolerance: 100 }).tied
  expect Set.of(tied.map(it => it.pairing.casting)).size >= 30
}

// Records a fresh wax for each of these lines, at the weight of its first.
fn recast(take pour: Pour, lines: [Int]) -> Pour {
  for line in lines { pour.record_fresh_wax(line, pour.waxes[line].weight) }
  pour
}

test "a casting that was already listed isn't offered for a fresh wax, or its rival" {
  pour = recast(pour_of([("A1", 100)], [(each("", "A?", "A1"), each(1000, 700))]), [0])
  expect clear(pour) == [] and tied(pour) == []
  expect clear(with_castings(pour, [("", 1000)])) == [single(1, 1)]
}

test "an earlier casting's mark keeps the other cast of an edition, but not the fresh wax" {
  pour = recast(pour_of([("A1", 100), ("A1", 300)], [("A1", 2000)]), [0])
  expect clear(with_castings(pour, [("", 1000), ("", 3000)])) == [single(0, 1), single(1, 2)]
}

test "a fresh wax doesn't take a misread casting from the wax that it fits" {
  pour = recast(pour_of([("A1", 100), ("A3", 72)], [("A1", 720)]), [0])
  expect clear(pour) == [single(0, 1)]
}

test "an earlier casting in a tie doesn't keep a fresh wax from a short pour" {
  pour = recast(pour_of([("", 100), ("", 100)], [("", 1000)]), [0])
  expect tied(with_castings(pour, [("", 1000), ("", 700)])).has(single(2, 2))
}

test "a fresh wax is only offered as joined to another fresh one" {
  first = pour_of([("A1", 112), ("A3", 72)], [])
  bench = [(each("A1", "A1+A3", ""), 1880)]
  one_fresh = with_castings(recast(first, [0]), bench)
  expect not (clear(one_fresh) + tied(one_fresh)).any(it => it.is_joined())
  expect clear(with_castings(recast(first, [0, 1]), bench)) == [joined(0, 2, 3)]
  expect clear(recast(with_castings(recast(first, [0]), bench), [1])).all(it => not it.is_joined())
}

fn drawn_pieces(drawn: [u8], multiple: Int) -> List<(Str, Int)> {
  drawn.map(it => (["", "", "A1", "A2", "A?", "A1+A2"][it % 6], multiple * (50 + Int(it))))
}

test "to the castings that were already listed, a fresh wax is as if its line had gone" (
  waxes: [u8; 5],
  castings: [u8; 5],
) {
  (lines, bench) = (drawn_pieces(waxes, 1), drawn_pieces(castings, 10))
  (recorded, deleted) = (recast(pour_of(lines, bench), [4]), pour_of(lines[..4], bench))
  expect clear(recorded) == clear(deleted) and tied(recorded) == tied(deleted)
}

test "once every section is recast, the new castings are matched as a new pour's would be" (
  waxes: [u8; 4],
  earlier: [u8; 4],
  later: [u8; 4],
) {
  (lines, bench) = (drawn_pieces(waxes, 1), drawn_pieces(later, 10))
  pour = with_castings(recast(pour_of(lines, drawn_pieces(earlier, 10)), [0, 1, 2, 3]), bench)
  afresh = pour_of(lines, bench)
  expect clear(pour) == clear(afresh).map(four_along) and tied(pour) == tied(afresh).map(four_along)
}

fn four_along(pairing: Pairing) -> Pairing {
  Pairing {
    casting: pairing.casting + 4,
    wax: pairing.wax + 4,
    second: pairing.second.map(it => it + 4),
  }
}
