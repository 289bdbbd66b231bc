import ./helpers { joined, pour_of, single }

fn two_matches() -> Pour {
  var pour =
    pour_of([("A", 10), ("B", 20), ("C", 30), ("D", 40)], [("", 100), ("", 500), ("", 400)])
  pour.confirm(single(0, 0), :short)
  pour.confirm(joined(1, 1, 2), :sound)
  pour
}

test "a piece that's taken, repeated or unlisted can't be matched" {
  var pour = two_matches()
  pour.confirm(
    each(
      single(0, 0),
      single(0, 3),
      single(2, 2),
      joined(2, 3, 1),
      joined(2, 3, 3),
      single(3, 3),
      single(2, 4),
    ),
    :sound,
  )
  expect pour == two_matches()
}

test "undoing a joined match frees its casting and both of its waxes" {
  var pour = two_matches()
  expect pour.free_waxes() == [3] and pour.free_castings() == [2]
  pour.unmatch(1)
  expect pour.free_waxes() == [1, 2, 3] and pour.free_castings() == [1, 2]
  expect pour.matches == [Match { pairing: single(0, 0), verdict: :short }]
}

test "a saved pour isn't loaded if it has a piece in two matches" {
  saved = json.encode(two_matches())
  expect json.try_decode<Pour>(saved) == two_matches()
  expect json.try_decode<Pour>(saved.replace(`"second":2`, `"second":0`)) is none
  expect json.try_decode<Pour>(saved.replace(`"second":2`, `"second":9`)) is none
}
