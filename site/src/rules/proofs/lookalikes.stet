// What holds while the pieces are being placed.
part of lookalikes

spec fn is_alike_at<T: Noted + Equal>(pieces: [T], at: Int, piece: T) -> Bool {
  0 <= at < pieces.size and pieces[at].without_note() == piece.without_note()
}

spec fn count_free<T: Noted + Equal>(free: [Int], after: [T], piece: T) -> Int {
  free.count(at => is_alike_at(after, at, piece))
}

spec fn count_placed<T: Noted + Equal>(places: [Int?], after: [T], piece: T) -> Int {
  places.count(place => is_alike_at(after, place else -1, piece))
}

// Each new line is either one piece's place or still free.
spec fn is_underway<T: Noted + Equal>(
  places: [Int?],
  free: [Int],
  before: [T],
  after: [T],
) -> Bool {
  is_placement(places, before, after)
    and (every line in free { 0 <= line < after.size and not places.has(some(line)) })
    and (every later, line in free {
      every earlier in 0..later { free[earlier] < line }
    })
    and (every piece in before {
      count_free(free, after, piece) + count_placed(places, after, piece)
        == count_alike(after, piece)
    })
    and (not is_touched_up(before, after) or every at, place in places {
      if place is some(line) { line == at } else { free.has(at) }
    })
}

proof fn placed_at_most<T: Noted + Equal>(
  places: [Int?],
  before: [T],
  after: [T],
  at: Int,
  end: Int,
) {
  require is_placement(places, before, after) and 0 <= at < before.size and 0 <= end <= before.size
  claim count_placed(places[..end], after, before[at]) + Int(at < end and places[at] is none)
    <= count_alike(before[..end], before[at])

  if end > 0 { placed_at_most(places, before, after, at, end - 1) }
}

proof fn touching_up_keeps_copies<T: Noted + Equal>(before: [T], after: [T], piece: T) {
  require not is_renoted(before, after, piece)
  claim if is_touched_up(before, after) {
    every at, other in before { (after[at] == piece) == (other == piece) }
  }
}

proof fn touching_up_deletes_nothing<T: Noted + Equal>(before: [T], after: [T], piece: T) {
  claim if is_touched_up(before, after) { count_alike(after, piece) >= count_alike(before, piece) }
}
