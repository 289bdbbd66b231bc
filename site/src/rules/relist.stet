// Carries her decisions over to lists that have been corrected, reordered or added to.
import ./pour { Casting, Match, Pairing, Pour, Wax, positions }

part proofs/relist

// A match survives if each of its pieces is still listed, with no change but to its note. If one of
// a piece's look-alikes has gone, the note can't have changed either.
pub fn relist(before: Pour, waxes: [Wax], castings: [Casting]) -> Pour {
  claim result.waxes == waxes and result.castings == castings

  // Of pieces that differ only in their notes, none loses its match unless one has been deleted.
  claim every made in before.matches {
    if is_still_listed(before, made.pairing, waxes, castings) {
      result.matches.any(kept => is_same_match(before, made, result, kept))
    }
  }

  // An edit never makes a match that she didn't, or changes her verdict. Where it leaves fewer
  // look-alikes, a match is only kept on a piece that has the same note.
  claim result.matches.size <= before.matches.size
  claim every kept in result.matches {
    before.matches.any(made => is_same_match(before, made, result, kept))
  }

  // If a list is only added to, or has one note changed, each match stays on its own lines.
  claim if is_touched_up(before.waxes, waxes) and is_touched_up(before.castings, castings) {
    every made in before.matches {
      result.matches.has(Match { ..made, pairing: in_order(made.pairing) })
    }
  }

  moves = Moves { waxes: follow(before.waxes, waxes), castings: follow(before.castings, castings) }

  var after = Pour(waxes, castings)
  for wax, place in moves.waxes {
    if before.ticked.has(wax) { after.set_ticked(place else continue, true) }
  }

  for pairing in before.ruled_out { after.rule_out(moves.apply(pairing) else continue) }
  for next, made in before.matches {
    invariant after.waxes == waxes and after.castings == castings and after.matches.size <= next
    invariant every kept in after.matches {
      any at in 0..next { moves.carries(before.matches[at], kept) }
    }

    pairing = moves.apply(made.pairing) else continue
    prove after.can_confirm(pairing)
    after.confirm(pairing, made.verdict)
  }

  after
}

// Each casting's new position, or none if it has gone.
pub fn follow_castings(before: [Casting], after: [Casting]) -> List<Int?> { follow(before, after) }

trait Noted { without_note(self) -> Self }

Wax is Noted {
  fn without_note(self) -> Wax {
    claim result.note == "" and Wax { ..result, note: @note } == self

    Wax { ..self, note: "" }
  }
}

Casting is Noted {
  fn without_note(self) -> Casting {
    claim result.note == "" and Casting { ..result, note: @note } == self

    Casting { ..self, note: "" }
  }
}

// Each piece's new position, or none if it has gone.
type Moves { waxes: List<Int?>, castings: List<Int?> }

fn Moves.apply(self, pairing: Pairing) -> Pairing? {
  casting = try @castings[pairing.casting]
  wax = try @waxes[pairing.wax]
  second = try @waxes[pairing.second else return Pairing { casting, wax }]
  Pairing { casting, wax: min(wax, second), second: max(wax, second) }
}

// Exact copies are placed first, since a note may be all that tells two pieces apart.
fn follow<T: Noted + Equal + Owned>(before: [T], after: [T]) -> List<Int?> {
  claim is_placement(result, before, after)
  claim every at, place in result {
    if remains(before, at, after) { place is not none }
  }

  claim if is_touched_up(before, after) {
    every at, place in result { place == some(Int(at)) }
  }

  var places: List<Int?> = List.filled(before.size, none)
  var free = positions(after.size)
  place_pieces(edit places, edit free, before, after, true)
  place_pieces(edit places, edit free, before, after, false)
  prove every at, place in places {
    if remains(before, at, after) { place is not none }
  } by {
    placed_at_most(places, before, after, at, before.size)
  }

  places
}

fn place_pieces<T: Noted + Equal + Owned>(
  edit places: List<Int?>,
  edit free: List<Int>,
  before: [T],
  after: [T],
  is_exact: Bool,
) {
  proved require is_underway(places, free, before, after)
  claim is_underway(places, free, before, after)
  claim is_exact or every at, piece in before {
    if places[at] is none and remains(before, at, after) { count_free(free, after, piece) == 0 }
  }

  for next, piece in before {
    invariant is_underway(places, free, before, after)
    invariant if is_touched_up(before, after) {
      every at in 0..next {
        places[at] is not none or (is_exact and is_renoted(before, after, before[at]))
      }
    }

    invariant is_exact or every at in 0..next {
      if places[at] is none and remains(before, at, after) {
        count_free(free, after, before[at]) == 0
      }
    }

    if places[next] is not none or (is_exact and is_renoted(before, after, piece)) { continue }
    proof touching_up_deletes_nothing(before, after, piece)
    if not is_exact and has_fewer_alike(before, after, piece) { continue }
    bare = piece.without_note()
    found = free.find_where(it => if is_exact {
      after[it] == piece
    } else {
      after[it].without_note() == bare
    })

    if is_exact {
      proof touching_up_keeps_copies(before, after, piece)
    }

    prove if is_touched_up(before, after) { found is some(at) and free[at] == next }
    places[next] = free.remove(found else continue)
  }
}

// If a piece has as many look-alikes as before but not as many exact copies, one of their notes has
// been edited. So an exact copy may be its twin's line, and their order is the better guide.
fn is_renoted<T: Noted + Equal>(before: [T], after: [T], piece: T) -> Bool {
  bare = piece.without_note()
  before.count(it => it == piece) != after.count(it => it == piece)
    and before.count(it => it.without_note() == bare)
      == after.count(it => it.without_note() == bare)
}

// If so, a line with another note may be its twin's, and the piece itself the one that was deleted.
fn has_fewer_alike<T: Noted + Equal>(before: [T], after: [T], piece: T) -> Bool {
  bare = piece.without_note()
  after.count(it => it.without_note() == bare) < before.count(it => it.without_note() == bare)
}

spec fn count_alike<T: Noted + Equal>(pieces: [T], piece: T) -> Int {
  pieces.count(it => it.without_note() == piece.without_note())
}

spec fn remains<T: Noted + Equal>(before: [T], at: Int, after: [T]) -> Bool {
  0 <= at < before.size and count_alike(after, before[at]) >= count_alike(before, before[at])
}

spec fn is_still_listed(before: Pour, pairing: Pairing, waxes: [Wax], castings: [Casting]) -> Bool {
  remains(before.castings, pairing.casting, castings)
    and remains(before.waxes, pairing.wax, waxes)
    and remains(before.waxes, pairing.second else pairing.wax, waxes)
}

spec fn is_same_piece<T: Noted + Equal>(before: [T], from: Int, after: [T], to: Int) -> Bool {
  are_alike(before, from, after, to) and (before[from] == after[to] or remains(before, from, after))
}

spec fn are_alike<T: Noted + Equal>(before: [T], from: Int, after: [T], to: Int) -> Bool {
  0 <= from < before.size
    and 0 <= to < after.size
    and before[from].without_note() == after[to].without_note()
}

spec fn is_same_match(before: Pour, made: Match, after: Pour, kept: Match) -> Bool {
  (was, now) = (made.pairing, kept.pairing)
  (was_second, now_second) = (was.second else was.wax, now.second else now.wax)
  is_in_order = is_same_piece(before.waxes, was.wax, after.waxes, now.wax)
    and is_same_piece(before.waxes, was_second, after.waxes, now_second)
  is_reversed = is_same_piece(before.waxes, was.wax, after.waxes, now_second)
    and is_same_piece(before.waxes, was_second, after.waxes, now.wax)
  kept.verdict == made.verdict
    and is_same_piece(before.castings, was.casting, after.castings, now.casting)
    and was.is_joined() == now.is_joined()
    and (is_in_order or is_reversed)
}

spec fn is_touched_up<T: Noted + Equal>(before: [T], after: [T]) -> Bool {
  is_added_to = before.size <= after.size and every at, piece in before { after[at] == piece }
  is_added_to or any line in 0..before.size { has_one_new_note(before, after, line) }
}

spec fn has_one_new_note<T: Noted + Equal>(before: [T], after: [T], line: Int) -> Bool {
  are_alike(before, line, after, line) and after == before.with_item_at(line, after[line])
}

spec fn in_order(pairing: Pairing) -> Pairing {
  second = pairing.second else return pairing
  Pairing { ..pairing, wax: min(pairing.wax, second), second: max(pairing.wax, second) }
}
