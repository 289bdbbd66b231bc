import ./helpers { joined, pour_of, single }

test "decisions follow their pieces, and a changed line undoes only its own match" {
  var before =
    pour_of([("A", 10), ("B", 20), ("C", 30), ("D", 40)], [("", 100), ("", 500), ("", 400)])
  before.rule_out(single(0, 3))
  before.confirm(single(0, 0), :short)
  before.confirm(joined(1, 1, 2), :sound)
  before.confirm(single(2, 3), :sound)

  lists = pour_of([("D", 40), ("C", 30), ("B", 20), ("A", 10)], [("", 410), ("", 100), ("", 500)])
  after = relist(before, lists.waxes, lists.castings)
  expect after.matches == [
    Match { pairing: single(1, 3), verdict: :short },
    Match { pairing: joined(2, 1, 2), verdict: :sound },
  ]
  expect after.ruled_out == [single(1, 0)]
  expect relist(before, before.waxes, before.castings) == before
}

test "a note can be changed, but a deleted casting's match doesn't pass to its twin" {
  (left, right) = (Casting { weight: 100, note: "left" }, Casting { weight: 100, note: "right" })
  var before = Pour(pour_of([("A", 10)], []).waxes, [left, right])
  before.confirm(single(0, 0), :sound)
  expect relist(before, before.waxes, [right]).matches.is_empty()
  expect relist(before, before.waxes, [right, Casting { ..left, note: "chased" }]).casting_of(0)
    == 1
}

test "a note on one of two identical castings doesn't swap their matches" {
  var before = pour_of([("LH", 38), ("RH", 38)], [("", 361), ("", 361)])
  before.confirm(single(0, 0), :sound)
  before.confirm(single(1, 1), :short)

  var castings = copy before.castings
  castings[0].note = "left hand"
  if each(false, true) { castings.push(Casting { weight: 900 }) }
  after = relist(before, before.waxes, castings)
  expect after.matches == before.matches
  expect relist(after, before.waxes, before.castings) == before
}

test "when look-alikes are shuffled, each match follows its casting's note" (ranks: [u8; 5]) {
  castings = positions(5).map(at => Casting { weight: 100, note: "leaf {at}" })
  var before = Pour(pour_of([("", 10); 5], []).waxes, castings)
  for at in 0..5 { before.confirm(single(at, at), :sound) }

  order = positions(5).sorted_by(at => ranks[at])
  after = relist(before, before.waxes, order.map(at => castings[at]))
  for line, wax in order { expect after.casting_of(wax) == line }
}

type Note = Int where 0 <= it <= 4
type FewerNotes = List<Note> where it.size <= 2

test "with fewer look-alikes on either list, a match survives just if its note does" (
  left: FewerNotes,
) {
  own = each(0..3)
  waxes = positions(5)
    .map(at => Wax { mark: "", sculpture: "Urn", section: "Leaf", weight: 10, note: "{at}" })
  castings = positions(5).map(at => Casting { weight: 100, note: "{at}" })
  var before = Pour(waxes[..3], castings[..3])
  before.confirm(single(own, own), :sound)

  fewer_castings = relist(before, before.waxes, left.map(at => castings[at]))
  expect fewer_castings.casting_of(own) == left.find_where(it => it == own).map(at => Int(at))
  fewer_waxes = relist(before, left.map(at => waxes[at]), before.castings)
  expect fewer_waxes.matches.first()?.pairing.wax == fewer_castings.casting_of(own)
}

// A has had two short pours, and is on its third wax. B's fresh wax is awaited.
fn twice_recast() -> Pour {
  var pour = pour_of([("A", 10), ("B", 20)], [("A", 70), ("A", 80)])
  pour.rule_out(single(0, 1))
  pour.confirm(single(0, 0), :short)
  pour.record_fresh_wax(0, 11_000)
  pour.record_fresh_wax(1, 21_000)
  pour.confirm(single(1, 2), :short)
  pour.set_ticked(2, true)
  pour.record_fresh_wax(2, 12_000)
  pour
}

test "fresh waxes follow their line, with their scrap, their ticks and what was ruled out" {
  before = twice_recast()
  expect relist(before, before.lines(), before.castings) == before

  lists = pour_of([("C", 30), ("B", 20), ("A", 10)], [("", 5), ("A", 80), ("A", 70)])
  after = relist(before, lists.waxes, lists.castings)
  expect after.newest_waxes() == [0, 4, 5] and after.wax_number(5) == 3
  expect after.waxes[3..].map(it => (it.mark, Int(it.weight)))
    == [("A", 11_000), ("B", 21_000), ("A", 12_000)]
  expect after.matches.map(it => it.pairing) == [single(2, 2), single(1, 3)]
  expect after.ticked == Set.of([3]) and after.ruled_out == [single(2, 1)]
  expect after.fresh.all(it => it.earlier_castings == Set.of([1, 2]))
}

test "a changed line loses just its own fresh waxes" {
  before = twice_recast()
  after = relist(before, pour_of([("A", 9), ("B", 20)], []).waxes, before.castings)
  expect after.waxes.map(it => Int(it.weight)) == [9_000, 20_000, 21_000]
  expect after.newest_waxes() == [0, 2] and after.matches == [] and after.ticked.is_empty()
}

test "a casting counts as new once its mark or weight changes, but not its note or first number" {
  (good, cracked) =
    (Casting { weight: 100, note: "good" }, Casting { weight: 100, note: "cracked" })
  var before = Pour(pour_of([("A", 10)], []).waxes, [good, cracked])
  before.record_fresh_wax(0, 11_000)
  (edited, is_new) = each(
    (Casting { ..cracked, mark: "A" }, true),
    (Casting { ..cracked, weight: 101 }, true),
    (Casting { ..cracked, number: 2 }, false),
    (Casting { ..cracked, note: "cracked badly" }, false),
  )
  castings: List<Casting> = if each(false, true) { [edited, good] } else { [edited] }
  expect relist(before, before.lines(), castings).was_listed_before(0, 1) == not is_new
  expect not relist(before, before.lines(), [good, cracked, cracked]).was_listed_before(2, 1)
}

type Change = kept | numbered | numbered_and_renoted

// Their notes tell these look-alikes apart. Each is a short pour of a wax that has been replaced.
test "a casting keeps its match and its age when it's first numbered, whatever else is edited" (
  lines: [(Bool, Change, u8); 4],
) {
  castings = positions(4)
    .map(at => Casting { number: if lines[at].0 { at } else { none }, weight: 100, note: "{at}" })
  var before = Pour(pour_of([("A", 10); 4], []).waxes, castings)
  for at in 0..4 { before.confirm(single(at, at), :short) }
  before.record_fresh_wax(0, 10_000)

  var edited = copy castings
  for at, (has_number, change, _) in lines {
    if not has_number and change != :kept { edited[at].number = 10 + at }
  }

  if lines.find_where(it => it.1 == :numbered_and_renoted) is some(at) { edited[at].note = "rough" }
  order = positions(4).sorted_by(at => lines[at].2)
  recast = Casting { number: each(none, some(20)), weight: 100, note: "recast" }
  after = relist(before, before.lines(), order.map(at => edited[at]) + [recast])
  for line, was in order { expect after.casting_of(was) == line }
  expect after.fresh[0].earlier_castings == Set.of([0, 1, 2, 3])
}

// Gives the line that has the scrap's match, and the lines that are older than its fresh wax.
fn follow_scrap(numbers: [Int?], edited: [Int?]) -> (Int?, List<Int>) {
  var before =
    Pour(pour_of([("A", 10)], []).waxes, numbers.map(number => Casting { number, weight: 96 }))
  before.confirm(single(0, 0), :short)
  before.record_fresh_wax(0, 10_000)
  after = relist(before, before.lines(), edited.map(number => Casting { number, weight: 96 }))
  (after.casting_of(0), positions(edited.size).filter(it => after.was_listed_before(it, 1)))
}

test follow_scrap {
  [none], [some(7)]                   => (0, [0])
  [none], [some(1), some(2)]          => (0, [0])
  [none], [some(1), none]             => (0, [0])
  [none], [none, some(1)]             => (0, [0])
  [none], [some(2), none]             => (1, [1])
  [none, some(3)], [some(5), none]    => (1, [1])
  [none, some(3)], [some(3), some(4)] => (1, [0, 1])
  [some(1)], [some(2)]                => (none, [])
  [some(1)], [none]                   => (none, [])
}
