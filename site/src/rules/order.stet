// Works out what the wax room has to make again.
import ./entries { Entry }
import ./evidence { marks_on, marks_written }
import ./marks { count_marks }
import ./pour { Pairing, Pour }
import ./sculptures { Part, Sculpture }

// At least this many of a tie's waxes will be needed, but she has yet to say which.
pub data Shortfall { waxes: List<Int>, at_least: Int }

// The first two are what it asks for. The others are the sections that she has ticked.
pub data Order {
  definite: List<Part>,
  shortfalls: List<Shortfall>,
  already_ordered: List<Part>,
  to_cancel: List<Part>,
}

pub fn Order.asks_for_nothing(self) -> Bool { @definite.is_empty() and @shortfalls.is_empty() }

pub fn order_for(pour: Pour, sculptures: [Sculpture], entries: [Entry]) -> Order {
  // It never says that nothing is needed while a tie has more waxes than its castings can cover.
  // Those that are on their way already don't count.
  claim if entries.any(entry => uncovered(pour, entry) > 0) { not result.asks_for_nothing() }

  // It has each such tie, with all of those waxes and how many can't be covered, and no other.
  claim result.shortfalls.size == entries.count(entry => uncovered(pour, entry) > 0)
  claim every entry in entries {
    if uncovered(pour, entry) > 0 { result.shortfalls.any(it => it.is_of(pour, entry)) }
  }

  claim every it in result.shortfalls {
    it.at_least > 0 and entries.any(entry => it.is_of(pour, entry))
  }

  // Each section that's needed or ticked is in just the right one of its lists.
  spec all_parts = sculptures.flat_map(it => it.parts)
  claim result.definite
    == all_parts.filter(it => it.standing is :short | :missing and not is_on_its_way(pour, it.wax))
  claim result.already_ordered
    == all_parts.filter(it => pour.ticked.has(it.wax) and it.standing != :sound)
  claim result.to_cancel
    == all_parts.filter(it => pour.ticked.has(it.wax) and it.standing == :sound)

  // The wax room is never asked twice.
  claim every wax: Int {
    if pour.ticked.has(wax) or pour.is_awaited(wax) {
      not result.definite.any(part => part.wax == wax)
        and not result.shortfalls.any(it => it.waxes.has(wax))
    }
  }

  parts = sculptures.flat_map(it => it.parts)
  Order {
    definite: parts.filter(part => part.needs_fresh_wax() and can_ask_for(pour, part.wax)),
    shortfalls: entries.filter_map(entry => shortfall_in(pour, entry)),
    already_ordered: parts.filter(part => pour.ticked.has(part.wax) and part.standing != :sound),
    to_cancel: parts.filter(part => pour.ticked.has(part.wax) and part.standing == :sound),
  }
}

fn can_ask_for(pour: Pour, wax: Int) -> Bool {
  not pour.ticked.has(wax) and not pour.is_awaited(wax)
}

fn shortfall_in(pour: Pour, entry: Entry) -> Shortfall? {
  claim (result is not none) == (uncovered(pour, entry) > 0)
  claim if result is some(found) { found.is_of(pour, entry) }

  :tied(options) = entry.finding else return none
  waxes = entry.pieces.waxes.filter(wax => can_ask_for(pour, wax))
  at_least = waxes.size - entry.pieces.castings.sum(casting => most_covered(pour, casting, options))
  if at_least > 0 { Shortfall { waxes, at_least } } else { none }
}

// A casting covers one wax, or two if it's offered as a join, or as many as it shows marks. Only
// its offers for waxes that could be asked for count.
fn most_covered(pour: Pour, casting: Int, options: [Pairing]) -> Int {
  claim result == cover_of(pour, casting, options)

  own = options.filter(it => it.casting == casting)
  if not own.any(it => it.waxes().any(wax => can_ask_for(pour, wax))) { return 0 }
  if pour.sections_on(casting) == :several { return count_marks(pour.castings[casting].mark) }
  joins = own.filter(it => it.is_joined())
  if joins.is_empty() { return max(1, pour.marking(casting).legible.size) }
  if joins.any(it => it.waxes().all(wax => can_ask_for(pour, wax))) { 2 } else { 1 }
}

spec fn Shortfall.is_of(self, pour: Pour, entry: Entry) -> Bool {
  @waxes == entry.pieces.waxes.filter(wax => not is_on_its_way(pour, wax))
    and @at_least == uncovered(pour, entry)
}

spec fn is_on_its_way(pour: Pour, wax: Int) -> Bool { pour.ticked.has(wax) or pour.is_awaited(wax) }

// How many more waxes a tie has than its castings can cover.
spec fn uncovered(pour: Pour, entry: Entry) -> Int {
  :tied(options) = entry.finding else return 0
  entry.pieces.waxes.count(wax => not is_on_its_way(pour, wax))
    - entry.pieces.castings.sum(casting => cover_of(pour, casting, options))
}

spec fn cover_of(pour: Pour, casting: Int, options: [Pairing]) -> Int {
  if not options.any(it => it.casting == casting and waxes_covered(pour, it) > 0) { return 0 }
  if marks_written(pour, casting) > 2 { return marks_written(pour, casting) }
  marks = marks_on(pour, casting).size
  is_offered_joined = any option in options {
    option.casting == casting and option.second is not none
  }

  if marks > 1 and not is_offered_joined { return marks }
  if options.any(it => it.casting == casting and waxes_covered(pour, it) == 2) { 2 } else { 1 }
}

spec fn waxes_covered(pour: Pour, option: Pairing) -> Int {
  Int(not is_on_its_way(pour, option.wax))
    + Int(option.second is some(second) and not is_on_its_way(pour, second))
}
