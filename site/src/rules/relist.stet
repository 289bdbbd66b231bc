// Carries her decisions over to lists that have been corrected, reordered or added to.
import ./lookalikes { follow, is_same_piece, is_touched_up, remains, stay_put }
import ./numbering { follow_castings, only_gain_numbers, without_first_numbers }
import ./pour { Casting, Fresh, Match, Pairing, Pour, Wax, positions }

part proofs/relist

// A match survives if each of its pieces is still listed, with no change but to its note. If one of
// a piece's look-alikes has gone, the note can't have changed either. A casting may also have been
// given its first number.
pub fn relist(before: Pour, lines: [Wax], castings: [Casting]) -> Pour {
  spec unnumbered = without_first_numbers(before, castings)
  claim result.lines() == lines and result.castings == castings

  // Of pieces that differ only in their notes, none loses its match unless one has been deleted.
  claim every made in before.matches {
    if is_still_listed(before, made.pairing, lines, castings)
        or is_still_listed(before, made.pairing, lines, unnumbered) {
      result.matches.any(kept => is_same_match(before, made, result, kept, unnumbered))
    }
  }

  // An edit never makes a match that she didn't, or changes her verdict. Where it leaves fewer
  // look-alikes, a match is only kept on a piece that has the same note.
  claim result.matches.size <= before.matches.size
  claim every kept in result.matches {
    before.matches.any(made => is_same_match(before, made, result, kept, unnumbered))
  }

  // If a list is only added to, or has one note changed, each match stays on its own lines.
  claim if is_touched_up(before.lines(), lines) and is_touched_up(before.castings, castings) {
    every made in before.matches {
      result.matches.has(Match { ..made, pairing: on_same_lines(before, made.pairing, lines.size) })
    }
  }

  // So it does if castings are given their first numbers, and each stays as old as it was.
  claim if is_touched_up(before.lines(), lines) and only_gain_numbers(before.castings, castings) {
    (every made in before.matches {
      result.matches.has(Match { ..made, pairing: on_same_lines(before, made.pairing, lines.size) })
    }) and keep_ages(before.fresh, result.fresh, castings.size)
  }

  // Each fresh wax and each tick survives just as a match does, and none is made up.
  claim every wax in 0..before.waxes.size {
    if remains(before.lines(), before.line_of(wax), lines) {
      any kept in 0..result.waxes.size { is_same_wax(before, wax, result, kept) }
    }
  }

  claim every kept in 0..result.waxes.size {
    if result.is_fresh(kept) or result.ticked.has(kept) {
      any wax in 0..before.waxes.size { is_same_wax(before, wax, result, kept) }
    }
  }

  line_places = follow(before.lines(), lines)
  bench = follow_castings(before, castings)

  var after = Pour(lines, castings)
  moves = Moves {
    waxes: carry_waxes(before, edit after, line_places, bench.sources),
    castings: bench.places,
  }

  carry_ticks(before, edit after, moves.waxes)
  carry_decisions(before, edit after, moves)
  after
}

// Gives each line the fresh waxes that it had. Returns each wax's new position, or none if it has
// gone.
fn carry_waxes(
  before: Pour,
  edit after: Pour,
  line_places: [Int?],
  casting_sources: [Int?],
) -> List<Int?> {
  proved require after.fresh.is_empty()
    and are_places(line_places, before.line_count(), after.waxes.size)
  claim after.castings == old after.castings
    and after.matches == old after.matches
    and after.ticked == old after.ticked
  claim after.lines() == (old after).lines()
  claim are_places(result, before.waxes.size, after.waxes.size)
  claim follow_lines(result, line_places, before, after)
  claim if line_places.all(it => it is not none) and stay_put(casting_sources) {
    keep_ages(before.fresh, after.fresh, casting_sources.size)
  }

  var places: List<Int?> = copy line_places
  for next, fresh in before.fresh {
    invariant after.lines() == (old after).lines()
    invariant are_places(places, before.line_count() + next, after.waxes.size)
    invariant every from, place in line_places {
      if place is some(to) {
        after.fresh.count(it => it.line == to) == before.fresh[..next].count(it => it.line == from)
      }
    }

    invariant if line_places.all(it => it is not none) { after.fresh.size == next }
    invariant if line_places.all(it => it is not none) and stay_put(casting_sources) {
      keep_ages(before.fresh[..next], after.fresh, casting_sources.size)
    }

    line = line_places[fresh.line] else {
      places.push(none)
      continue
    }

    earlier = positions(casting_sources.size)
      .filter(it => casting_sources[it] is some(from) and fresh.earlier_castings.has(from))
    places.push(after.waxes.size)
    after.keep_fresh_wax(
      Fresh { ..fresh, line, earlier_castings: Set.of(earlier) },
      before.waxes[before.line_count() + next].weight,
    )
  }

  places
}

fn carry_ticks(before: Pour, edit after: Pour, places: [Int?]) {
  proved require after.ticked.is_empty()
  claim have_same_pieces(after, old after) and after.matches == old after.matches
  claim every to: Int {
    after.ticked.has(to)
      == any from, place in places { place == some(to) and before.ticked.has(from) }
  }

  for wax, place in places {
    if before.ticked.has(wax) { after.set_ticked(place else continue, true) }
  }
}

fn carry_decisions(before: Pour, edit after: Pour, moves: Moves) {
  proved require after.matches.is_empty()
  proved require are_places(moves.waxes, before.waxes.size, after.waxes.size)
    and are_places(moves.castings, before.castings.size, after.castings.size)
  claim have_same_pieces(after, old after) and after.ticked == old after.ticked
  claim after.matches.size <= before.matches.size
  claim every kept in after.matches { before.matches.any(made => moves.carries(made, kept)) }
  claim every made in before.matches {
    if moves.apply(made.pairing) is some(pairing) { after.matches.has(Match { ..made, pairing }) }
  }

  for pairing in before.ruled_out { after.rule_out(moves.apply(pairing) else continue) }
  for made in before.matches {
    after.keep_match(Match { ..made, pairing: moves.apply(made.pairing) else continue })
  }
}

// Each piece's new position, or none if it has gone.
type Moves { waxes: List<Int?>, castings: List<Int?> }

fn Moves.apply(self, pairing: Pairing) -> Pairing? {
  casting = try @castings[pairing.casting]
  wax = try @waxes[pairing.wax]
  second = try @waxes[pairing.second else return Pairing { casting, wax }]
  Pairing { casting, wax: min(wax, second), second: max(wax, second) }
}

spec fn is_still_listed(before: Pour, pairing: Pairing, lines: [Wax], castings: [Casting]) -> Bool {
  remains(before.castings, pairing.casting, castings)
    and remains(before.lines(), before.line_of(pairing.wax), lines)
    and remains(before.lines(), before.line_of(pairing.second else pairing.wax), lines)
}

// It's the same section's wax of that number, and she has said the same of it.
spec fn is_same_wax(before: Pour, from: Int, after: Pour, to: Int) -> Bool {
  is_same_piece(before.lines(), before.line_of(from), after.lines(), after.line_of(to))
    and is_same_version(before, from, after, to)
    and before.ticked.has(from) == after.ticked.has(to)
}

spec fn is_same_version(before: Pour, from: Int, after: Pour, to: Int) -> Bool {
  before.is_fresh(from) == after.is_fresh(to)
    and if before.is_fresh(from) {
      before.wax_number(from) == after.wax_number(to)
        and before.waxes[from].weight == after.waxes[to].weight
        and before.never_came_out(from) == after.never_came_out(to)
    }
}

spec fn is_same_match(
  before: Pour,
  made: Match,
  after: Pour,
  kept: Match,
  castings: [Casting],
) -> Bool {
  (was, now) = (made.pairing, kept.pairing)
  (was_second, now_second) = (was.second else was.wax, now.second else now.wax)
  is_in_order = is_same_wax(before, was.wax, after, now.wax)
    and is_same_wax(before, was_second, after, now_second)
  is_reversed = is_same_wax(before, was.wax, after, now_second)
    and is_same_wax(before, was_second, after, now.wax)
  kept.verdict == made.verdict
    and is_same_piece(before.castings, was.casting, castings, now.casting)
    and was.is_joined() == now.is_joined()
    and (is_in_order or is_reversed)
}

// The same castings were on the bench before each fresh wax.
spec fn keep_ages(before: [Fresh], after: [Fresh], castings: Size) -> Bool {
  before.size == after.size and every at, fresh in before {
    every casting in 0..castings {
      after[at].earlier_castings.has(casting) == fresh.earlier_castings.has(casting)
    }
  }
}

// The fresh waxes come after the lines, so they move along if there are more of those.
spec fn on_same_lines(before: Pour, pairing: Pairing, lines: Size) -> Pairing {
  wax = moved_along(before, pairing.wax, lines)
  other = pairing.second else return Pairing { ..pairing, wax }
  second = moved_along(before, other, lines)
  Pairing { ..pairing, wax: min(wax, second), second: max(wax, second) }
}

spec fn moved_along(before: Pour, wax: Int, lines: Size) -> Int {
  if before.is_fresh(wax) { wax - before.line_count() + lines } else { wax }
}
