// Carries her decisions over to lists that have been corrected, reordered or added to.
import ./pour { Casting, Fresh, Match, Pairing, Pour, Wax, positions }

part proofs/relist

// A match survives if each of its pieces is still listed, with no change but to its note. If one of
// a piece's look-alikes has gone, the note can't have changed either. A casting may also have been
// given its first number.
pub fn relist(before: Pour, lines: [Wax], castings: [Casting]) -> Pour {
  spec unnumbered = without_first_numbers(before, castings)
  claim result.lines() == lines and result.castings == castings

  // Of pieces that differ only in their notes, none loses its match unless one has been deleted.
  claim every made in before.matches {
    if is_still_listed(before, made.pairing, lines, castings)
        or is_still_listed(before, made.pairing, lines, unnumbered) {
      result.matches.any(kept => is_same_match(before, made, result, kept, unnumbered))
    }
  }

  // An edit never makes a match that she didn't, or changes her verdict. Where it leaves fewer
  // look-alikes, a match is only kept on a piece that has the same note.
  claim result.matches.size <= before.matches.size
  claim every kept in result.matches {
    before.matches.any(made => is_same_match(before, made, result, kept, unnumbered))
  }

  // If a list is only added to, or has one note changed, each match stays on its own lines.
  claim if is_touched_up(before.lines(), lines) and is_touched_up(before.castings, castings) {
    every made in before.matches {
      result.matches.has(Match { ..made, pairing: on_same_lines(before, made.pairing, lines.size) })
    }
  }

  // So it does if castings are given their first numbers, and each stays as old as it was.
  claim if is_touched_up(before.lines(), lines) and only_gain_numbers(before.castings, castings) {
    (every made in before.matches {
      result.matches.has(Match { ..made, pairing: on_same_lines(before, made.pairing, lines.size) })
    }) and keep_ages(before.fresh, result.fresh, castings.size)
  }

  // Each fresh wax and each tick survives just as a match does, and none is made up.
  claim every wax in 0..before.waxes.size {
    if remains(before.lines(), before.line_of(wax), lines) {
      any kept in 0..result.waxes.size { is_same_wax(before, wax, result, kept) }
    }
  }

  claim every kept in 0..result.waxes.size {
    if result.is_fresh(kept) or result.ticked.has(kept) {
      any wax in 0..before.waxes.size { is_same_wax(before, wax, result, kept) }
    }
  }

  known = without_first_numbers(before, castings)
  (line_places, casting_places) = (follow(before.lines(), lines), follow(before.castings, known))
  sources = find_sources(casting_places, before.castings, known)

  var after = Pour(lines, castings)
  moves = Moves {
    waxes: carry_waxes(before, edit after, line_places, sources),
    castings: casting_places,
  }

  carry_ticks(before, edit after, moves.waxes)
  carry_decisions(before, edit after, moves)
  after
}

// The new list, with the numbers taken off again that she may just have given to old castings.
fn without_first_numbers(before: Pour, castings: [Casting]) -> List<Casting> {
  // Only a new number is taken off, and only where a casting of that mark and weight had none.
  claim result.size == castings.size
  claim every at, casting in castings {
    result[at] == casting
      or (result[at] == Casting { ..casting, number: none }
        and count_alike(before.castings, casting) == 0
        and count_alike(before.castings, result[at]) > 0)
  }

  claim if only_gain_numbers(before.castings, castings) { result == before.castings }

  castings.map(it => if has_first_number(before, castings, it) {
    Casting { ..it, number: none }
  } else {
    it
  })
}

// A look-alike with no number has to have gone from the list, or to have been shown with this one.
// Otherwise it's a new casting that only weighs the same.
fn has_first_number(before: Pour, castings: [Casting], casting: Casting) -> Bool {
  if before.castings.any(it => it.without_note() == casting.without_note()) { return false }

  bare = Casting { ..casting, number: none }.without_note()
  for at, earlier in before.castings {
    if earlier.without_note() != bare { continue }
    has_gone = castings.count(it => it == earlier) < before.castings.count(it => it == earlier)
    if has_gone or casting.number == before.casting_number(at) { return true }
  }

  false
}

// Gives each line the fresh waxes that it had. Returns each wax's new position, or none if it has
// gone.
fn carry_waxes(
  before: Pour,
  edit after: Pour,
  line_places: [Int?],
  casting_sources: [Int?],
) -> List<Int?> {
  proved require after.fresh.is_empty()
    and are_places(line_places, before.line_count(), after.waxes.size)
  claim after.castings == old after.castings
    and after.matches == old after.matches
    and after.ticked == old after.ticked
  claim after.lines() == (old after).lines()
  claim are_places(result, before.waxes.size, after.waxes.size)
  claim follow_lines(result, line_places, before, after)
  claim if line_places.all(it => it is not none) and stay_put(casting_sources) {
    keep_ages(before.fresh, after.fresh, casting_sources.size)
  }

  var places: List<Int?> = copy line_places
  for next, fresh in before.fresh {
    invariant after.lines() == (old after).lines()
    invariant are_places(places, before.line_count() + next, after.waxes.size)
    invariant every from, place in line_places {
      if place is some(to) {
        after.fresh.count(it => it.line == to) == before.fresh[..next].count(it => it.line == from)
      }
    }

    invariant if line_places.all(it => it is not none) { after.fresh.size == next }
    invariant if line_places.all(it => it is not none) and stay_put(casting_sources) {
      keep_ages(before.fresh[..next], after.fresh, casting_sources.size)
    }

    line = line_places[fresh.line] else {
      places.push(none)
      continue
    }

    earlier = positions(casting_sources.size)
      .filter(it => casting_sources[it] is some(from) and fresh.earlier_castings.has(from))
    places.push(after.waxes.size)
    after.keep_fresh_wax(
      Fresh { ..fresh, line, earlier_castings: Set.of(earlier) },
      before.waxes[before.line_count() + next].weight,
    )
  }

  places
}

fn carry_ticks(before: Pour, edit after: Pour, places: [Int?]) {
  proved require after.ticked.is_empty()
  claim have_same_pieces(after, old after) and after.matches == old after.matches
  claim every to: Int {
    after.ticked.has(to)
      == any from, place in places { place == some(to) and before.ticked.has(from) }
  }

  for wax, place in places {
    if before.ticked.has(wax) { after.set_ticked(place else continue, true) }
  }
}

fn carry_decisions(before: Pour, edit after: Pour, moves: Moves) {
  proved require after.matches.is_empty()
  proved require are_places(moves.waxes, before.waxes.size, after.waxes.size)
    and are_places(moves.castings, before.castings.size, after.castings.size)
  claim have_same_pieces(after, old after) and after.ticked == old after.ticked
  claim after.matches.size <= before.matches.size
  claim every kept in after.matches { before.matches.any(made => moves.carries(made, kept)) }
  claim every made in before.matches {
    if moves.apply(made.pairing) is some(pairing) { after.matches.has(Match { ..made, pairing }) }
  }

  for pairing in before.ruled_out { after.rule_out(moves.apply(pairing) else continue) }
  for made in before.matches {
    after.keep_match(Match { ..made, pairing: moves.apply(made.pairing) else continue })
  }
}

// Each casting's old position, or none if it's new. A new note doesn't make it new, even where that
// undoes its match.
fn find_sources(places: [Int?], before: [Casting], after: [Casting]) -> List<Int?> {
  claim result.size == after.size
  claim if stay_put(places) and places.size == after.size { stay_put(result) }

  unplaced = positions(before.size).filter(from => places[from] is none)
  positions(after.size).map(to => {
    if places.find(some(to)) is some(from) { return some(Int(from)) }
    unplaced.first_where(from => before[from].without_note() == after[to].without_note())
  })
}

// Each casting's new position, or none if it has gone.
pub fn follow_castings(before: [Casting], after: [Casting]) -> List<Int?> { follow(before, after) }

trait Noted { without_note(self) -> Self }

Wax is Noted {
  fn without_note(self) -> Wax {
    claim result.note == "" and Wax { ..result, note: @note } == self

    Wax { ..self, note: "" }
  }
}

Casting is Noted {
  fn without_note(self) -> Casting {
    claim result.note == "" and Casting { ..result, note: @note } == self

    Casting { ..self, note: "" }
  }
}

// Each piece's new position, or none if it has gone.
type Moves { waxes: List<Int?>, castings: List<Int?> }

fn Moves.apply(self, pairing: Pairing) -> Pairing? {
  casting = try @castings[pairing.casting]
  wax = try @waxes[pairing.wax]
  second = try @waxes[pairing.second else return Pairing { casting, wax }]
  Pairing { casting, wax: min(wax, second), second: max(wax, second) }
}

// Exact copies are placed first, since a note may be all that tells two pieces apart.
fn follow<T: Noted + Equal + Owned>(before: [T], after: [T]) -> List<Int?> {
  claim is_placement(result, before, after)
  claim every at, place in result {
    if remains(before, at, after) { place is not none }
  }

  claim if is_touched_up(before, after) {
    every at, place in result { place == some(Int(at)) }
  }

  var places: List<Int?> = List.filled(before.size, none)
  var free = positions(after.size)
  place_pieces(edit places, edit free, before, after, true)
  place_pieces(edit places, edit free, before, after, false)
  prove every at, place in places {
    if remains(before, at, after) { place is not none }
  } by {
    placed_at_most(places, before, after, at, before.size)
  }

  places
}

fn place_pieces<T: Noted + Equal + Owned>(
  edit places: List<Int?>,
  edit free: List<Int>,
  before: [T],
  after: [T],
  is_exact: Bool,
) {
  proved require is_underway(places, free, before, after)
  claim is_underway(places, free, before, after)
  claim is_exact or every at, piece in before {
    if places[at] is none and remains(before, at, after) { count_free(free, after, piece) == 0 }
  }

  for next, piece in before {
    invariant is_underway(places, free, before, after)
    invariant if is_touched_up(before, after) {
      every at in 0..next {
        places[at] is not none or (is_exact and is_renoted(before, after, before[at]))
      }
    }

    invariant is_exact or every at in 0..next {
      if places[at] is none and remains(before, at, after) {
        count_free(free, after, before[at]) == 0
      }
    }

    if places[next] is not none or (is_exact and is_renoted(before, after, piece)) { continue }
    proof touching_up_deletes_nothing(before, after, piece)
    if not is_exact and has_fewer_alike(before, after, piece) { continue }
    bare = piece.without_note()
    found = free.find_where(it => if is_exact {
      after[it] == piece
    } else {
      after[it].without_note() == bare
    })

    if is_exact {
      proof touching_up_keeps_copies(before, after, piece)
    }

    prove if is_touched_up(before, after) { found is some(at) and free[at] == next }
    places[next] = free.remove(found else continue)
  }
}

// If a piece has as many look-alikes as before but not as many exact copies, one of their notes has
// been edited. So an exact copy may be its twin's line, and their order is the better guide.
fn is_renoted<T: Noted + Equal>(before: [T], after: [T], piece: T) -> Bool {
  bare = piece.without_note()
  before.count(it => it == piece) != after.count(it => it == piece)
    and before.count(it => it.without_note() == bare)
      == after.count(it => it.without_note() == bare)
}

// If so, a line with another note may be its twin's, and the piece itself the one that was deleted.
fn has_fewer_alike<T: Noted + Equal>(before: [T], after: [T], piece: T) -> Bool {
  bare = piece.without_note()
  after.count(it => it.without_note() == bare) < before.count(it => it.without_note() == bare)
}

spec fn count_alike<T: Noted + Equal>(pieces: [T], piece: T) -> Int {
  pieces.count(it => it.without_note() == piece.without_note())
}

spec fn remains<T: Noted + Equal>(before: [T], at: Int, after: [T]) -> Bool {
  0 <= at < before.size and count_alike(after, before[at]) >= count_alike(before, before[at])
}

spec fn is_still_listed(before: Pour, pairing: Pairing, lines: [Wax], castings: [Casting]) -> Bool {
  remains(before.castings, pairing.casting, castings)
    and remains(before.lines(), before.line_of(pairing.wax), lines)
    and remains(before.lines(), before.line_of(pairing.second else pairing.wax), lines)
}

spec fn is_same_piece<T: Noted + Equal>(before: [T], from: Int, after: [T], to: Int) -> Bool {
  are_alike(before, from, after, to) and (before[from] == after[to] or remains(before, from, after))
}

spec fn are_alike<T: Noted + Equal>(before: [T], from: Int, after: [T], to: Int) -> Bool {
  0 <= from < before.size
    and 0 <= to < after.size
    and before[from].without_note() == after[to].without_note()
}

// It's the same section's wax of that number, and she has said the same of it.
spec fn is_same_wax(before: Pour, from: Int, after: Pour, to: Int) -> Bool {
  is_same_piece(before.lines(), before.line_of(from), after.lines(), after.line_of(to))
    and is_same_version(before, from, after, to)
    and before.ticked.has(from) == after.ticked.has(to)
}

spec fn is_same_version(before: Pour, from: Int, after: Pour, to: Int) -> Bool {
  before.is_fresh(from) == after.is_fresh(to)
    and if before.is_fresh(from) {
      before.wax_number(from) == after.wax_number(to)
        and before.waxes[from].weight == after.waxes[to].weight
        and before.never_came_out(from) == after.never_came_out(to)
    }
}

spec fn is_same_match(
  before: Pour,
  made: Match,
  after: Pour,
  kept: Match,
  castings: [Casting],
) -> Bool {
  (was, now) = (made.pairing, kept.pairing)
  (was_second, now_second) = (was.second else was.wax, now.second else now.wax)
  is_in_order = is_same_wax(before, was.wax, after, now.wax)
    and is_same_wax(before, was_second, after, now_second)
  is_reversed = is_same_wax(before, was.wax, after, now_second)
    and is_same_wax(before, was_second, after, now.wax)
  kept.verdict == made.verdict
    and is_same_piece(before.castings, was.casting, castings, now.casting)
    and was.is_joined() == now.is_joined()
    and (is_in_order or is_reversed)
}

spec fn is_touched_up<T: Noted + Equal>(before: [T], after: [T]) -> Bool {
  is_added_to = before.size <= after.size and every at, piece in before { after[at] == piece }
  is_added_to or any line in 0..before.size { has_one_new_note(before, after, line) }
}

spec fn has_one_new_note<T: Noted + Equal>(before: [T], after: [T], line: Int) -> Bool {
  are_alike(before, line, after, line) and after == before.with_item_at(line, after[line])
}

// Each is as it was, or had no number and now has one that no casting had.
spec fn only_gain_numbers(before: [Casting], after: [Casting]) -> Bool {
  before.size == after.size and every at, casting in after {
    casting == before[at]
      or (Casting { ..casting, number: none } == before[at]
        and before.all(it => it.number != casting.number))
  }
}

// The same castings were on the bench before each fresh wax.
spec fn keep_ages(before: [Fresh], after: [Fresh], castings: Size) -> Bool {
  before.size == after.size and every at, fresh in before {
    every casting in 0..castings {
      after[at].earlier_castings.has(casting) == fresh.earlier_castings.has(casting)
    }
  }
}

// The fresh waxes come after the lines, so they move along if there are more of those.
spec fn on_same_lines(before: Pour, pairing: Pairing, lines: Size) -> Pairing {
  wax = moved_along(before, pairing.wax, lines)
  other = pairing.second else return Pairing { ..pairing, wax }
  second = moved_along(before, other, lines)
  Pairing { ..pairing, wax: min(wax, second), second: max(wax, second) }
}

spec fn moved_along(before: Pour, wax: Int, lines: Size) -> Int {
  if before.is_fresh(wax) { wax - before.line_count() + lines } else { wax }
}
