// Works out what the wax room has to make again.
import ./entries { Entry }
import ./evidence { marks_on }
import ./pour { Pairing, Pour }
import ./sculptures { Part, Sculpture }

pub data Order { definite: List<Part> }

pub fn Order.is_empty(self) -> Bool { @definite.is_empty() }

pub fn order_for(pour: Pour, sculptures: [Sculpture], entries: [Entry]) -> Order {
  // It never says that nothing is needed while a tie has more waxes than its castings can cover.
  claim if entries.any(entry => uncovered(pour, entry) > 0) { not result.is_empty() }

  Order { definite: sculptures.flat_map(it => it.parts.filter(part => part.needs_fresh_wax())) }
}

// How many more waxes a tie has than its castings can cover.
spec fn uncovered(pour: Pour, entry: Entry) -> Int {
  :tied(options) = entry.finding else return 0
  entry.pieces.waxes.size - entry.pieces.castings.sum(casting => cover_of(pour, casting, options))
}

spec fn cover_of(pour: Pour, casting: Int, options: [Pairing]) -> Int {
  marks = marks_on(pour, casting).size
  if marks >= 2 { return marks }
  if any option in options { option.casting == casting and option.second is not none } {
    2
  } else {
    1
  }
}
