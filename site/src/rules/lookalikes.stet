// Follows each piece of a list to its line in an edited one. Pieces that differ in nothing but
// their notes are look-alikes, and only those notes and their order tell them apart.
import ./pour { Casting, Wax, positions }

part proofs/lookalikes

pub trait Noted { without_note(self) -> Self }

pub Wax is Noted {
  fn without_note(self) -> Wax {
    claim result.note == "" and Wax { ..result, note: @note } == self

    Wax { ..self, note: "" }
  }
}

pub Casting is Noted {
  fn without_note(self) -> Casting {
    claim result.note == "" and Casting { ..result, note: @note } == self

    Casting { ..self, note: "" }
  }
}

// Exact copies are placed first, since a note may be all that tells two pieces apart.
type Pass = exact_copies | look_alikes

// Each piece's new position, or none if it has gone.
pub fn follow<T: Noted + Equal + Owned>(before: [T], after: [T]) -> List<Int?> {
  claim is_placement(result, before, after)
  claim every at, place in result {
    if remains(before, at, after) { place is not none }
  }

  claim if is_touched_up(before, after) {
    every at, place in result { place == some(Int(at)) }
  }

  var places: List<Int?> = List.filled(before.size, none)
  var free = positions(after.size)
  place_pieces(edit places, edit free, before, after, :exact_copies)
  place_pieces(edit places, edit free, before, after, :look_alikes)
  prove every at, place in places {
    if remains(before, at, after) { place is not none }
  } by {
    placed_at_most(places, before, after, at, before.size)
  }

  places
}

fn place_pieces<T: Noted + Equal + Owned>(
  edit places: List<Int?>,
  edit free: List<Int>,
  before: [T],
  after: [T],
  pass: Pass,
) {
  proved require is_underway(places, free, before, after)
  claim is_underway(places, free, before, after)
  claim pass == :exact_copies or every at, piece in before {
    if places[at] is none and remains(before, at, after) { count_free(free, after, piece) == 0 }
  }

  for next, piece in before {
    invariant is_underway(places, free, before, after)
    invariant if is_touched_up(before, after) {
      every at in 0..next {
        places[at] is not none or (pass == :exact_copies and is_renoted(before, after, before[at]))
      }
    }

    invariant pass == :exact_copies or every at in 0..next {
      if places[at] is none and remains(before, at, after) {
        count_free(free, after, before[at]) == 0
      }
    }

    proof touching_up_deletes_nothing(before, after, piece)
    if places[next] is not none or not pass.can_place(before, after, piece) { continue }
    bare = piece.without_note()
    found = free.find_where(it => match pass {
      :exact_copies => after[it] == piece
      :look_alikes => after[it].without_note() == bare
    })

    if pass == :exact_copies {
      proof touching_up_keeps_copies(before, after, piece)
    }

    prove if is_touched_up(before, after) { found is some(at) and free[at] == next }
    places[next] = free.remove(found else continue)
  }
}

fn Pass.can_place<T: Noted + Equal>(self, before: [T], after: [T], piece: T) -> Bool {
  match self {
    :exact_copies => not is_renoted(before, after, piece)
    :look_alikes => not has_fewer_alike(before, after, piece)
  }
}

// If a piece has as many look-alikes as before but not as many exact copies, one of their notes has
// been edited. So an exact copy may be its twin's line, and their order is the better guide.
fn is_renoted<T: Noted + Equal>(before: [T], after: [T], piece: T) -> Bool {
  bare = piece.without_note()
  before.count(it => it == piece) != after.count(it => it == piece)
    and before.count(it => it.without_note() == bare)
      == after.count(it => it.without_note() == bare)
}

// If so, a line with another note may be its twin's, and the piece itself the one that was deleted.
fn has_fewer_alike<T: Noted + Equal>(before: [T], after: [T], piece: T) -> Bool {
  bare = piece.without_note()
  after.count(it => it.without_note() == bare) < before.count(it => it.without_note() == bare)
}

pub spec fn count_alike<T: Noted + Equal>(pieces: [T], piece: T) -> Int {
  pieces.count(it => it.without_note() == piece.without_note())
}

pub spec fn remains<T: Noted + Equal>(before: [T], at: Int, after: [T]) -> Bool {
  0 <= at < before.size and count_alike(after, before[at]) >= count_alike(before, before[at])
}

pub spec fn is_same_piece<T: Noted + Equal>(before: [T], from: Int, after: [T], to: Int) -> Bool {
  are_alike(before, from, after, to) and (before[from] == after[to] or remains(before, from, after))
}

spec fn are_alike<T: Noted + Equal>(before: [T], from: Int, after: [T], to: Int) -> Bool {
  0 <= from < before.size
    and 0 <= to < after.size
    and before[from].without_note() == after[to].without_note()
}

pub spec fn is_touched_up<T: Noted + Equal>(before: [T], after: [T]) -> Bool {
  is_added_to = before.size <= after.size and every at, piece in before { after[at] == piece }
  is_added_to or any line in 0..before.size { has_one_new_note(before, after, line) }
}

spec fn has_one_new_note<T: Noted + Equal>(before: [T], after: [T], line: Int) -> Bool {
  are_alike(before, line, after, line) and after == before.with_item_at(line, after[line])
}

spec fn is_placement<T: Noted + Equal>(places: [Int?], before: [T], after: [T]) -> Bool {
  places.size == before.size
    and (every at, place in places {
      if place is some(to) { is_same_piece(before, at, after, to) }
    })
    and every later, place in places {
      every earlier in 0..later { place is none or places[earlier] != place }
    }
}

pub spec fn stay_put(places: [Int?]) -> Bool {
  every at, place in places { place == some(Int(at)) }
}
