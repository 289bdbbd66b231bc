// Which casting is which after an edit, in which she may have given some their first numbers.
//
// A number makes a line a different piece, so one list has to be adjusted before they're compared.
// There are two ways, since they answer two questions:
// - Which casting has a match? Any first number keeps it, so those are taken off the new list.
// - Which numbers does the page change? A casting has kept its number if she wrote in the one that
//   it was shown with, so those are put on the old list. Any other new number is her own change.
//
// They can disagree about look-alikes. If she writes "#1" on the second of two unnumbered ones, the
// matches stay on their lines, and no casting counts as renumbered.
import ./lookalikes { Noted, count_alike, follow, stay_put }
import ./pour { Casting, Pour, positions }

pub data CastingMoves {
  // Each old casting's new position, or none if it has gone.
  places: List<Int?>,
  // Each new casting's old position, or none if it has just been listed.
  sources: List<Int?>,
}

pub fn follow_castings(before: Pour, castings: [Casting]) -> CastingMoves {
  unnumbered = without_first_numbers(before, castings)
  places = follow(before.castings, unnumbered)
  CastingMoves { sources: find_sources(places, before.castings, unnumbered), places }
}

// How many castings are still listed after an edit, but get another number from the page.
pub fn count_renumbered(before: Pour, after: Pour) -> Int {
  places = follow(with_shown_numbers(before, after.castings), after.castings)
  positions(places.size)
    .count(at => places[at] is some(to) and before.casting_number(at) != after.casting_number(to))
}

// The old list, with the page's own numbers put on the castings that she has since written them on.
fn with_shown_numbers(before: Pour, castings: [Casting]) -> List<Casting> {
  positions(before.castings.size).map(at => {
    numbered = Casting { ..before.castings[at], number: before.casting_number(at) }
    if castings.has(numbered) { numbered } else { before.castings[at] }
  })
}

// The new list, with the numbers taken off again that she may just have given to old castings.
pub fn without_first_numbers(before: Pour, castings: [Casting]) -> List<Casting> {
  // Only a new number is taken off, and only where a casting of that mark and weight had none.
  claim result.size == castings.size
  claim every at, casting in castings {
    result[at] == casting
      or (result[at] == Casting { ..casting, number: none }
        and count_alike(before.castings, casting) == 0
        and count_alike(before.castings, result[at]) > 0)
  }

  claim if only_gain_numbers(before.castings, castings) { result == before.castings }

  castings.map(it => if has_first_number(before, castings, it) {
    Casting { ..it, number: none }
  } else {
    it
  })
}

// A look-alike with no number has to have gone from the list, or to have been shown with this one.
// Otherwise it's a new casting that only weighs the same.
fn has_first_number(before: Pour, castings: [Casting], casting: Casting) -> Bool {
  if before.castings.any(it => it.without_note() == casting.without_note()) { return false }

  bare = Casting { ..casting, number: none }.without_note()
  for at, earlier in before.castings {
    if earlier.without_note() != bare { continue }
    has_gone = castings.count(it => it == earlier) < before.castings.count(it => it == earlier)
    if has_gone or casting.number == before.casting_number(at) { return true }
  }

  false
}

// A new note doesn't make a casting new, even where that undoes its match.
fn find_sources(places: [Int?], before: [Casting], after: [Casting]) -> List<Int?> {
  claim result.size == after.size
  claim if stay_put(places) and places.size == after.size { stay_put(result) }

  unplaced = positions(before.size).filter(from => places[from] is none)
  positions(after.size).map(to => {
    if places.find(some(to)) is some(from) { return some(Int(from)) }
    unplaced.first_where(from => before[from].without_note() == after[to].without_note())
  })
}

// Each is as it was, or had no number and now has one that no casting had.
pub spec fn only_gain_numbers(before: [Casting], after: [Casting]) -> Bool {
  before.size == after.size and every at, casting in after {
    casting == before[at]
      or (Casting { ..casting, number: none } == before[at]
        and before.all(it => it.number != casting.number))
  }
}
