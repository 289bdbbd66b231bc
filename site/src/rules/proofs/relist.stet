// What the steps of carrying her decisions over claim of each other.
part of relist

spec fn Moves.carries(self, made: Match, kept: Match) -> Bool {
  @apply(made.pairing) == some(kept.pairing) and made.verdict == kept.verdict
}

spec fn have_same_pieces(one: Pour, other: Pour) -> Bool {
  one.waxes == other.waxes and one.fresh == other.fresh and one.castings == other.castings
}

// Each of so many pieces has gone, or has a place of its own in a list of this size.
spec fn are_places(places: [Int?], pieces: Int, size: Int) -> Bool {
  places.size == pieces
    and (every place in places {
      if place is some(to) { 0 <= to < size }
    })
    and every later, place in places {
      every earlier in 0..later { place is none or places[earlier] != place }
    }
}

// Each wax has gone with its line, or is the same one of that line's waxes. There's no other fresh
// wax.
spec fn follow_lines(places: [Int?], line_places: [Int?], before: Pour, after: Pour) -> Bool {
  (every from, place in places {
    if place is some(to) {
      line_places.get(before.line_of(from)) == some(some(after.line_of(to)))
        and is_same_version(before, from, after, to)
    } else {
      line_places.get(before.line_of(from)) == some(none)
    }
  })
    and (every to in after.line_count()..after.waxes.size { places.has(some(to)) })
    and if line_places.all(it => it is not none) {
      every from, place in places {
        if before.is_fresh(from) { place == some(moved_along(before, from, after.line_count())) }
      }
    }
}
