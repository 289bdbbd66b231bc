type Edit = kept | renoted | added | deleted

test "the count of renumbered castings is right after any edit" (
  lines: List<(Edit, Bool)>,
  is_reversed: Bool,
) {
  var earlier = List<Casting>(), later = List<Casting>()
  for at, (change, has_number) in lines {
    casting = Casting { number: if has_number { at + 1 } else { none }, weight: 1000 + at }
    if change != :added { earlier.push(casting) }
    if change != :deleted {
      later.push(Casting { ..casting, note: if change == :renoted { "rough" } else { "" } })
    }
  }

  if is_reversed { later.reverse() }
  (before, after) = (Pour([], earlier), Pour([], later))
  chalked = Map.of(positions(earlier.size), at => (earlier[at].weight, before.casting_number(at)))
  wrong = positions(later.size).count(
    at => chalked.get(later[at].weight) is some(number) and number != after.casting_number(at)
  )
  expect count_renumbered(before, after) == wrong
}

test "like castings are each counted, but not if she only writes in one's number" {
  panel = Casting { weight: 380_000 }
  before = Pour([], List.filled(26, panel))
  expect count_renumbered(before, Pour([], before.castings + [Casting { ..panel, number: 27 }]))
    == 26
  expect count_renumbered(before, Pour([], [Casting { ..panel, number: 1 }] + before.castings[1..]))
    == 0
}

test "look-alikes keep their lines for their matches, but their shown numbers for the count" {
  panel = Casting { weight: 380_000 }
  (before, after) = (Pour([], [panel, panel]), Pour([], [panel, Casting { ..panel, number: 1 }]))
  expect follow_castings(before, after.castings).places == [some(0), some(1)]
  expect before.casting_number(0) != after.casting_number(0)
    and count_renumbered(before, after) == 0
}
