// Works out what the wax room has to make again.
import ./entries { Entry }
import ./evidence { marks_on }
import ./marks { marks_in }
import ./pour { Pairing, Pour }
import ./sculptures { Part, Sculpture }

// At least this many of a tie's waxes will be needed, but she has yet to say which.
pub data Shortfall { waxes: List<Int>, at_least: Int }

pub data Order { definite: List<Part>, shortfalls: List<Shortfall> }

pub fn Order.is_empty(self) -> Bool { @definite.is_empty() and @shortfalls.is_empty() }

pub fn order_for(pour: Pour, sculptures: [Sculpture], entries: [Entry]) -> Order {
  // It never says that nothing is needed while a tie has more waxes than its castings can cover.
  claim if entries.any(entry => uncovered(pour, entry) > 0) { not result.is_empty() }

  // It has each such tie, with all of its waxes and how many can't be covered, and no other.
  claim result.shortfalls.size == entries.count(entry => uncovered(pour, entry) > 0)
  claim every entry in entries {
    if uncovered(pour, entry) > 0 { result.shortfalls.any(it => it.is_of(pour, entry)) }
  }

  claim every it in result.shortfalls {
    it.at_least > 0 and entries.any(entry => it.is_of(pour, entry))
  }

  Order {
    definite: sculptures.flat_map(it => it.parts.filter(part => part.needs_fresh_wax())),
    shortfalls: entries.filter_map(entry => shortfall_in(pour, entry)),
  }
}

fn shortfall_in(pour: Pour, entry: Entry) -> Shortfall? {
  claim (result is not none) == (uncovered(pour, entry) > 0)
  claim if result is some(found) { found.is_of(pour, entry) }

  :tied(options) = entry.finding else return none
  covered = entry.pieces.castings.sum(casting => most_covered(pour, casting, options))
  at_least = entry.pieces.waxes.size - covered
  if at_least > 0 { Shortfall { waxes: entry.pieces.waxes, at_least } } else { none }
}

// A casting covers one wax, or two if it's offered as a join, or as many as it shows marks.
fn most_covered(pour: Pour, casting: Int, options: [Pairing]) -> Int {
  claim result == cover_of(pour, casting, options)

  may_be_joined = options.any(it => it.casting == casting and it.is_joined())
  max(if may_be_joined { 2 } else { 1 }, marks_in(pour.castings[casting].mark).size)
}

spec fn Shortfall.is_of(self, pour: Pour, entry: Entry) -> Bool {
  @waxes == entry.pieces.waxes and @at_least == uncovered(pour, entry)
}

// How many more waxes a tie has than its castings can cover.
spec fn uncovered(pour: Pour, entry: Entry) -> Int {
  :tied(options) = entry.finding else return 0
  entry.pieces.waxes.size - entry.pieces.castings.sum(casting => cover_of(pour, casting, options))
}

spec fn cover_of(pour: Pour, casting: Int, options: [Pairing]) -> Int {
  marks = marks_on(pour, casting).size
  if marks >= 2 { return marks }
  if any option in options { option.casting == casting and option.second is not none } {
    2
  } else {
    1
  }
}
