import ./helpers { joined, pour_of, single }

fn two_matches() -> Pour {
  var pour =
    pour_of([("A", 10), ("B", 20), ("C", 30), ("D", 40)], [("", 100), ("", 500), ("", 400)])
  pour.confirm(single(0, 0), :short)
  pour.confirm(joined(1, 1, 2), :sound)
  pour
}

test "a piece that's taken, repeated or unlisted can't be matched" {
  var pour = two_matches()
  pour.confirm(
    each(
      single(0, 0),
      single(0, 3),
      single(2, 2),
      joined(2, 3, 1),
      joined(2, 3, 3),
      single(3, 3),
      single(2, 4),
    ),
    :sound,
  )
  expect pour == two_matches()
}

test "undoing a joined match frees its casting and both of its waxes" {
  var pour = two_matches()
  expect pour.free_waxes() == [3] and pour.free_castings() == [2]
  pour.unmatch(1)
  expect pour.free_waxes() == [1, 2, 3] and pour.free_castings() == [1, 2]
  expect pour.matches == [Match { pairing: single(0, 0), verdict: :short }]
}

test "a saved pour isn't loaded if it has a piece in two matches" {
  saved = json.encode(two_matches())
  expect json.try_decode<Pour>(saved) == two_matches()
  expect json.try_decode<Pour>(saved.replace(`"second":2`, `"second":0`)) is none
  expect json.try_decode<Pour>(saved.replace(`"second":2`, `"second":9`)) is none
}

test "a fresh wax replaces the one before, which can't be matched again" {
  var pour = two_matches()
  pour.record_fresh_wax(0, 12_000)
  expect pour.waxes[4] == Wax { mark: "A", sculpture: "Test", section: "A", weight: 12_000 }
  expect pour.newest_waxes() == [4, 1, 2, 3] and pour.wax_number(4) == 2
  expect pour.matches.map(made => pour.is_scrap(made)) == [true, false]
  pour.unmatch(0)
  expect pour.free_waxes() == [3, 4] and pour.free_castings() == [0, 2]
  expect not pour.can_confirm(single(0, 0)) and not pour.can_confirm(joined(0, 3, 0))
}

test "a wax that's replaced, sound, awaited or unlisted gets no fresh wax" {
  var pour = two_matches()
  pour.record_fresh_wax(0, 12_000)
  before = copy pour
  pour.record_fresh_wax(each(0, 1, 2, 4, 5), 13_000)
  expect pour == before
}

test "two sections in one short casting are recast separately" {
  var pour = pour_of([("A", 10), ("B", 20)], [("A+B", 200)])
  pour.confirm(joined(0, 0, 1), :short)
  pour.record_fresh_wax(1, 21_000)
  expect pour.newest_waxes() == [0, 2] and pour.can_replace(0)
  pour.unmatch(0)
  expect pour.free_waxes() == [0, 2]
}

test "a saved pour isn't loaded if a fresh wax has no section, or another's" {
  var pour = two_matches()
  pour.record_fresh_wax(3, 12_000)
  saved = json.encode(pour)
  expect json.try_decode<Pour>(saved) == pour
  expect json.try_decode<Pour>(saved.replace(`"line":3`, each(`"line":4`, `"line":0`))) is none
}

test "taking back a fresh wax leaves the pour as if it had never been recorded" {
  var without = two_matches(), pour = two_matches()
  pour.set_ticked(0, true)
  pour.record_fresh_wax(0, 12_000)
  pour.rule_out(single(2, 4))
  pour.set_ticked(4, true)
  without.set_ticked(0, true)
  decide_about_d(edit pour)
  decide_about_d(edit without)
  pour.take_back(4)
  expect pour == without
}

fn decide_about_d(edit pour: Pour) {
  pour.record_fresh_wax(3, 41_000)
  fresh = pour.newest_wax(3)
  pour.rule_out(single(2, fresh))
  pour.confirm(single(2, fresh), :short)
  pour.set_ticked(fresh, true)
}

test "a wax that's a first one, replaced, matched or unlisted can't be taken back" {
  var pour = two_matches()
  pour.record_fresh_wax(0, 12_000)
  pour.say_never_came_out(4)
  pour.record_fresh_wax(4, 13_000)
  pour.confirm(single(2, 5), each(Verdict.sound, Verdict.short))
  before = copy pour
  pour.take_back(each(3, 4, 5, 6))
  expect pour == before
}
