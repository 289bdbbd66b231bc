// What each round of matching does: which castings take part in it, what they're offered, and how
// their weights are judged.
import ./evidence { strain }
import ./gauge { max_gate }
import ./marks { Marking, Sections, sections_for }

// The kinds of evidence, from the strongest to the weakest. Each has a round of its own.
pub type Round =
  | mark_and_weight
  | part_mark_and_weight
  | weight_alone
  | joined_with_mark
  | two_marks_and_likely_weight
  | two_marks_alone
  | mark_and_likely_weight
  | mark_alone
  | joined_by_weight
  | part_marks_and_likely_weight
  | short_by_weight

// `written` goes by all of a casting's marks, and `believed` leaves out any that were misread. So
// "A1+Z9" may be two sections with one whole mark, and isn't taken for just one until joins have
// been tried. A casting that has no row sits the round out.
pub table trial_in(round: Round, written: Sections, believed: Shape) -> (Offer, Weighing)? {
  :mark_and_weight              | :one     | :whole(_) => (:singles, :fitting)
  :part_mark_and_weight         | :one     | :part(_) => (:singles, :fitting)
  :weight_alone                 | _        | :nothing => (:singles, :fitting)
  :joined_with_mark             | _        | :whole(_) => (:joins, :gated)
  :two_marks_and_likely_weight  | _        | :whole(:blank | :part | :whole) => (:joins, :likely)
  :two_marks_alone              | _        | :whole(:part | :whole) => (:joins, :likelier)
  :mark_and_likely_weight       | _        | :whole(:alone | :blank) => (:named, :likely)
  :mark_alone                   | :several | _ => (:on_gate, :ignored)
  :mark_alone                   | _        | :whole(:whole) => (:named, :ignored)
  :mark_alone                   | _        | :whole(_) => (:named, :likelier)
  :joined_by_weight             | _        | :nothing or :part(_) => (:joins, :gated)
  :part_marks_and_likely_weight | _        | :part(:blank | :part) => (:joins, :likely)
  :short_by_weight              | _        | :nothing or :part(_) => (:singles, :short)
  else                                         => none
}

// A casting's clearest mark, and what's beside it. "A?" is :part(:alone), "?+A1" is :whole(:blank),
// and "?+?" is :nothing.
pub type Shape = nothing | part(Beside) | whole(Beside) | too_many
pub type Beside = alone | blank | part | whole

pub fn shape_of(marking: Marking) -> Shape {
  if sections_for(marking.count()) == :several { return :too_many }
  if marking.legible.is_empty() { return :nothing }

  whole_marks = marking.legible.count(mark => mark.is_whole())
  beside: Beside = if marking.legible.size == 1 {
    if marking.blanks == 0 { :alone } else { :blank }
  } else {
    if whole_marks > 1 { :whole } else { :part }
  }

  if whole_marks > 0 { :whole(beside) } else { :part(beside) }
}

pub type Offer =
  | singles  // Each wax that all of its marks could be.
  | joins    // Each two waxes that its marks could be.
  | named    // Each wax whose whole mark it shows, whatever else is on it.
  | on_gate  // Each wax that any one of its marks could be.

pub type Weighing =
  | fitting   // It should weigh what its wax predicts.
  | gated     // It may be heavier by a gate.
  | short     // It may be a short pour.
  | likely    // It may be either of those, and what's beyond them counts for little.
  | likelier  // No weight is turned away, but the less likely one can still lose.
  | ignored   // Its marks name more sections than it's offered as, so its weight says nothing.

// A short pour is likely to lack at most this, in tenths of a percent. An unmarked casting isn't
// taken for a shorter one.
const max_shortfall = 400

// An unlikely weight counts for this many times less than a miss, so like waxes still tie.
const strain_discount = 4

// How far a weight is from what's expected, which decides whether it's offered at all. Nobody knows
// what a gate weighs or how much of a short pour is gone, so any likely amount is as good as
// another.
pub fn Weighing.miss(self, deviation: Int) -> Int {
  match self {
    :fitting => deviation.abs()
    :gated => distance_outside(deviation, 0, max_gate)
    :short => distance_outside(deviation, -max_shortfall, 0)
    :likely => strain_of(deviation)
    :likelier | :ignored => 0
  }
}

// What counts against a weight that's never turned away.
pub fn Weighing.lean(self, deviation: Int) -> Int {
  if self == :likelier { strain_of(deviation) } else { 0 }
}

// How unlikely a weight is for a casting that's short, or has a gate left on. What's too much is
// taken as a share of the casting, so that waxes a little apart stay so however heavy it is.
fn strain_of(deviation: Int) -> Int {
  claim result == strain(deviation)

  unexplained = if deviation > max_gate {
    1000 - 1000 * (1000 + max_gate) / (1000 + deviation)
  } else {
    distance_outside(deviation, -max_shortfall, max_gate)
  }

  unexplained / strain_discount
}

fn distance_outside(deviation: Int, low: Int, high: Int) -> Int {
  (deviation - deviation.clamp(low, high)).abs()
}
