part of relist

spec fn Moves.carries(self, made: Match, kept: Match) -> Bool {
  @apply(made.pairing) == some(kept.pairing) and made.verdict == kept.verdict
}

spec fn have_same_pieces(one: Pour, other: Pour) -> Bool {
  one.waxes == other.waxes and one.fresh == other.fresh and one.castings == other.castings
}

spec fn stay_put(places: [Int?]) -> Bool {
  every at, place in places { place == some(Int(at)) }
}

// Each of so many pieces has gone, or has a place of its own in a list of this size.
spec fn are_places(places: [Int?], pieces: Int, size: Int) -> Bool {
  places.size == pieces
    and (every place in places {
      if place is some(to) { 0 <= to < size }
    })
    and every later, place in places {
      every earlier in 0..later { place is none or places[earlier] != place }
    }
}

// Each wax has gone with its line, or is the same one of that line's waxes. There's no other fresh
// wax.
spec fn follow_lines(places: [Int?], line_places: [Int?], before: Pour, after: Pour) -> Bool {
  (every from, place in places {
    if place is some(to) {
      line_places.get(before.line_of(from)) == some(some(after.line_of(to)))
        and is_same_version(before, from, after, to)
    } else {
      line_places.get(before.line_of(from)) == some(none)
    }
  })
    and (every to in after.line_count()..after.waxes.size { places.has(some(to)) })
    and if line_places.all(it => it is not none) {
      every from, place in places {
        if before.is_fresh(from) { place == some(moved_along(before, from, after.line_count())) }
      }
    }
}

spec fn is_placement<T: Noted + Equal>(places: [Int?], before: [T], after: [T]) -> Bool {
  places.size == before.size
    and (every at, place in places {
      if place is some(to) { is_same_piece(before, at, after, to) }
    })
    and every later, place in places {
      every earlier in 0..later { place is none or places[earlier] != place }
    }
}

spec fn is_alike_at<T: Noted + Equal>(pieces: [T], at: Int, piece: T) -> Bool {
  0 <= at < pieces.size and pieces[at].without_note() == piece.without_note()
}

spec fn count_free<T: Noted + Equal>(free: [Int], after: [T], piece: T) -> Int {
  free.count(at => is_alike_at(after, at, piece))
}

spec fn count_placed<T: Noted + Equal>(places: [Int?], after: [T], piece: T) -> Int {
  places.count(place => is_alike_at(after, place else -1, piece))
}

// Each new line is either one piece's place or still free.
spec fn is_underway<T: Noted + Equal>(
  places: [Int?],
  free: [Int],
  before: [T],
  after: [T],
) -> Bool {
  is_placement(places, before, after)
    and (every line in free { 0 <= line < after.size and not places.has(some(line)) })
    and (every later, line in free {
      every earlier in 0..later { free[earlier] < line }
    })
    and (every piece in before {
      count_free(free, after, piece) + count_placed(places, after, piece)
        == count_alike(after, piece)
    })
    and (not is_touched_up(before, after) or every at, place in places {
      if place is some(line) { line == at } else { free.has(at) }
    })
}

proof fn placed_at_most<T: Noted + Equal>(
  places: [Int?],
  before: [T],
  after: [T],
  at: Int,
  end: Int,
) {
  require is_placement(places, before, after) and 0 <= at < before.size and 0 <= end <= before.size
  claim count_placed(places[..end], after, before[at]) + Int(at < end and places[at] is none)
    <= count_alike(before[..end], before[at])

  if end > 0 { placed_at_most(places, before, after, at, end - 1) }
}

proof fn touching_up_keeps_copies<T: Noted + Equal>(before: [T], after: [T], piece: T) {
  require not is_renoted(before, after, piece)
  claim if is_touched_up(before, after) {
    every at, other in before { (after[at] == piece) == (other == piece) }
  }
}

proof fn touching_up_deletes_nothing<T: Noted + Equal>(before: [T], after: [T], piece: T) {
  claim if is_touched_up(before, after) { count_alike(after, piece) >= count_alike(before, piece) }
}
