import ./helpers { joined, pour_of, single }

test "decisions follow their pieces, and a changed line undoes only its own match" {
  var before =
    pour_of([("A", 10), ("B", 20), ("C", 30), ("D", 40)], [("", 100), ("", 500), ("", 400)])
  before.rule_out(single(0, 3))
  before.confirm(single(0, 0), :short)
  before.confirm(joined(1, 1, 2), :sound)
  before.confirm(single(2, 3), :sound)

  lists = pour_of([("D", 40), ("C", 30), ("B", 20), ("A", 10)], [("", 410), ("", 100), ("", 500)])
  after = relist(before, lists.waxes, lists.castings)
  expect after.matches == [
    Match { pairing: single(1, 3), verdict: :short },
    Match { pairing: joined(2, 1, 2), verdict: :sound },
  ]
  expect after.ruled_out == [single(1, 0)]
  expect relist(before, before.waxes, before.castings) == before
}

test "a note can be changed, but a deleted casting's match doesn't pass to its twin" {
  (left, right) = (Casting { weight: 100, note: "left" }, Casting { weight: 100, note: "right" })
  var before = Pour(pour_of([("A", 10)], []).waxes, [left, right])
  before.confirm(single(0, 0), :sound)
  expect relist(before, before.waxes, [right]).matches.is_empty()
  expect relist(before, before.waxes, [right, Casting { ..left, note: "chased" }]).casting_of(0)
    == 1
}

test "a note on one of two identical castings doesn't swap their matches" {
  var before = pour_of([("LH", 38), ("RH", 38)], [("", 361), ("", 361)])
  before.confirm(single(0, 0), :sound)
  before.confirm(single(1, 1), :short)

  var castings = copy before.castings
  castings[0].note = "left hand"
  if each(false, true) { castings.push(Casting { weight: 900 }) }
  after = relist(before, before.waxes, castings)
  expect after.matches == before.matches
  expect relist(after, before.waxes, before.castings) == before
}

test "when look-alikes are shuffled, each match follows its casting's note" (ranks: [u8; 5]) {
  castings = positions(5).map(at => Casting { weight: 100, note: "leaf {at}" })
  var before = Pour(pour_of([("", 10); 5], []).waxes, castings)
  for at in 0..5 { before.confirm(single(at, at), :sound) }

  order = positions(5).sorted_by(at => ranks[at])
  after = relist(before, before.waxes, order.map(at => castings[at]))
  for line, wax in order { expect after.casting_of(wax) == line }
}

type Note = Int where 0 <= it <= 4
type FewerNotes = List<Note> where it.size <= 2

test "with fewer look-alikes on either list, a match survives just if its note does" (
  left: FewerNotes,
) {
  own = each(0..3)
  waxes = positions(5)
    .map(at => Wax { mark: "", sculpture: "Urn", section: "Leaf", weight: 10, note: "{at}" })
  castings = positions(5).map(at => Casting { weight: 100, note: "{at}" })
  var before = Pour(waxes[..3], castings[..3])
  before.confirm(single(own, own), :sound)

  fewer_castings = relist(before, before.waxes, left.map(at => castings[at]))
  expect fewer_castings.casting_of(own) == left.find_where(it => it == own).map(at => Int(at))
  fewer_waxes = relist(before, left.map(at => waxes[at]), before.castings)
  expect fewer_waxes.matches.first()?.pairing.wax == fewer_castings.casting_of(own)
}
