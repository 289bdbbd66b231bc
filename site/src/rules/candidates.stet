// Finds the pairings that the marks and the weights make plausible.
import ./contest { Candidate }
import ./evidence {
  Turn, believed_marks, blank_marks, could_be_both, has_turn, has_two_whole_marks, is_ascending,
  is_believed, is_of_one_pour, lean_in, mark_of, marks_allow, marks_on, marks_written, miss_in,
}
import ./gauge { Gauge, max_gate, strain }
import ./marks { Mark, could_be_joined, count_marks, marks_in }
import ./pour { Pairing, Pour }

// The kinds of evidence, from the strongest to the weakest. Each has a round of its own.
pub type Round =
  | mark_and_weight
  | part_mark_and_weight
  | weight_alone
  | joined_with_mark
  | two_marks_and_likely_weight
  | two_marks_alone
  | mark_and_likely_weight
  | mark_alone
  | joined_by_weight
  | part_marks_and_likely_weight
  | short_by_weight

// A short pour is likely to lack at most this, in tenths of a percent. An unmarked casting isn't
// taken for a shorter one.
const max_shortfall = 400

// An unlikely weight counts for this many times less than a miss, so like waxes still tie.
const strain_discount = 4

// This is more than any deviation that fits, so stronger evidence always wins.
const doubt_per_round = 1000

// How much of a casting's mark is there to go on.
type Legibility = blank | partial | whole

// How many sections its marks name.
type Count = zero | one | one_and_blank | two | more

// `marks` leaves out those that no wax could have had, since they must have been misread. `written`
// counts them all, and `blanks` those that can't be read at all, as in "A1+?".
type Clue { casting: Int, marks: List<Mark>, written: Int, blanks: Int }

fn Clue.legibility(self) -> Legibility {
  if @marks.is_empty() { return :blank }
  if @marks.any(mark => mark.is_whole()) { :whole } else { :partial }
}

fn Clue.count(self) -> Count {
  if @marks.size + @blanks > 2 { return :more }
  match @marks.size {
    0 => :zero
    1 => if @blanks == 0 { :one } else { :one_and_blank }
    else => :two
  }
}

type MarkedWax { wax: Int, mark: Mark }

// Returns one round's candidates, among the pieces that are still in play.
pub fn candidates(
  pour: Pour,
  gauge: Gauge,
  round: Round,
  waxes: [Int],
  castings: [Int],
) -> List<Candidate> {
  proved require is_ascending(waxes)
  spec turn = Turn { pour, gauge, round, waxes, castings }
  claim turn.yields(result)

  marked = waxes.map(wax => MarkedWax { wax, mark: Mark(pour.waxes[wax].mark) })
  prove marked.map(it => it.wax) == waxes
  prove are_marked(pour, marked)
  clues = castings.map(casting => clue_for(pour, casting, marked))
  spoken_for = spoken_for_waxes(pour, clues, marked)
  prove every clue in clues {
    clue.marks == turn.marks(clue.casting) and clue.is_counted(pour)
  }

  prove every wax in waxes { spoken_for.has(wax) == turn.is_spoken_for(wax) }

  var found = List<Candidate>()
  for next, clue in clues {
    invariant found.all(it => turn.admits(it.pairing) and turn.scores(it))
    invariant every pairing: Pairing {
      if turn.admits(pairing) and castings[..next].has(pairing.casting) {
        found.any(it => it.pairing == pairing)
      }
    }

    if not takes_part(round, clue.legibility(), clue.count(), clue.written) { continue }

    offered = clue.offered(marked, spoken_for)
    prove every it in offered { turn.offers(clue.casting, it.wax) }
    prove every wax in waxes {
      if turn.offers(clue.casting, wax) { offered.any(it => it.wax == wax) }
    }

    pairings = pairings_for(pour, clue, offered, round)
    prove every pairing in pairings { pairing.casting == clue.casting and turn.considers(pairing) }

    found.append(scored(pour, gauge, round, clue, pairings))
  }

  found
}

// A wax whose mark can be read on one casting isn't offered to another.
fn Clue.offered(self, waxes: [MarkedWax], spoken_for: Set<Int>) -> List<MarkedWax> {
  claim if are_in_order(waxes) { are_in_order(result) }
  claim result.all(it => waxes.has(it))

  waxes.filter(it => @marks.has(it.mark) or not spoken_for.has(it.wax))
}

fn spoken_for_waxes(pour: Pour, clues: [Clue], waxes: [MarkedWax]) -> Set<Int> {
  claim every wax: Int {
    result.has(wax)
      == waxes.any(it => it.wax == wax and clues.any(clue => clue.speaks_for(pour, it)))
  }

  Set.of(waxes.filter(it => clues.any(clue => clue.speaks_for(pour, it))).map(it => it.wax))
}

fn Clue.speaks_for(self, pour: Pour, named: MarkedWax) -> Bool {
  @marks.has(named.mark)
    and named.mark.is_whole()
    and not pour.was_listed_before(@casting, named.wax)
}

fn pairings_for(pour: Pour, clue: Clue, waxes: [MarkedWax], round: Round) -> List<Pairing> {
  proved require are_marked(pour, waxes) and clue.is_counted(pour)
  claim result.all(pairing => clue.allows(pour, round, pairing, waxes))
  claim every pairing: Pairing {
    if clue.allows(pour, round, pairing, waxes) { result.has(pairing) }
  }

  match round {
    :mark_and_weight | :part_mark_and_weight | :weight_alone | :short_by_weight =>
      singles(clue, waxes)
    :mark_alone if clue.written > 2 => on_one_gate(clue, waxes)
    :mark_and_likely_weight | :mark_alone => named(clue, waxes)
    else => pairs(clue, waxes)
  }
}

spec fn are_marked(pour: Pour, waxes: [MarkedWax]) -> Bool {
  are_in_order(waxes) and waxes.all(it => it.mark == mark_of(pour, it.wax))
}

spec fn are_in_order(waxes: [MarkedWax]) -> Bool {
  every later, it in waxes {
    every earlier in 0..later { waxes[earlier].wax < it.wax }
  }
}

spec fn Clue.allows(self, pour: Pour, round: Round, pairing: Pairing, waxes: [MarkedWax]) -> Bool {
  pairing.casting == @casting
    and waxes.any(it => it.wax == pairing.wax)
    and (if pairing.second is some(second) {
      pairing.wax < second and waxes.any(it => it.wax == second)
    })
    and marks_allow(pour, round, @marks, pairing)
}

fn scored(
  pour: Pour,
  gauge: Gauge,
  round: Round,
  clue: Clue,
  pairings: [Pairing],
) -> List<Candidate> {
  claim every it in result {
    spec off_by = gauge.off_by(pour, it.pairing)
    spec miss = miss_in(round, off_by)
    pairings.has(it.pairing)
      and not pour.ruled_out.has(it.pairing)
      and is_of_one_pour(pour, it.pairing)
      and miss <= 2 * gauge.tolerance
      and it.doubt == 1000 * Int(round) + miss + lean_in(round, clue.marks, clue.written, off_by)
      and it.is_near_miss == (miss > gauge.tolerance)
  }

  claim every pairing in pairings {
    miss_in(round, gauge.off_by(pour, pairing)) > 2 * gauge.tolerance
      or pour.ruled_out.has(pairing)
      or not is_of_one_pour(pour, pairing)
      or result.any(it => it.pairing == pairing)
  }

  var found = List<Candidate>()
  for pairing in pairings {
    deviation = gauge.deviation(pour, pairing)
    miss = miss_of(round, deviation)
    if miss > 2 * gauge.tolerance or pour.ruled_out.has(pairing) { continue }
    if mixes_pours(pour, pairing) { continue }
    doubt = Int(round) * doubt_per_round + miss + lean_of(round, clue, deviation)
    found.push(Candidate { pairing, doubt, is_near_miss: miss > gauge.tolerance })
  }

  found
}

// A fresh wax was poured after the first waxes, and after the castings that were already listed.
fn mixes_pours(pour: Pour, pairing: Pairing) -> Bool {
  claim result == not is_of_one_pour(pour, pairing)

  second = pairing.second else pairing.wax
  pour.is_fresh(pairing.wax) != pour.is_fresh(second)
    or pour.was_listed_before(pairing.casting, pairing.wax)
    or pour.was_listed_before(pairing.casting, second)
}

// If its marks say that it's joined, they don't make it one section until joins have been tried.
table takes_part(round: Round, legibility: Legibility, count: Count, written: Int) -> Bool {
  :mark_alone                           | _                  | _                      | 3..   => true
  _                                     | _                  | :more                  | _     => false
  :mark_and_weight                      | :whole             | _                      | 0..=1 => true
  :part_mark_and_weight                 | :partial           | _                      | 0..=1 => true
  :weight_alone                         | :blank             | _                      | _     => true
  :joined_with_mark or :mark_alone      | :whole             | _                      | _     => true
  :two_marks_and_likely_weight          | :whole             | :two or :one_and_blank | _     => true
  :two_marks_alone                      | :whole             | :two                   | _     => true
  :mark_and_likely_weight               | :whole             | :one or :one_and_blank | _     => true
  :joined_by_weight or :short_by_weight | :partial or :blank | _                      | _     => true
  :part_marks_and_likely_weight         | :partial           | :two or :one_and_blank | _     => true
  _                                     | _                  | _                      | _     => false
}

spec fn Clue.is_counted(self, pour: Pour) -> Bool {
  @written == marks_written(pour, @casting) and @blanks == blank_marks(pour, @casting)
}

fn clue_for(pour: Pour, casting: Int, waxes: [MarkedWax]) -> Clue {
  proved require are_marked(pour, waxes)
  claim result.casting == casting and result.is_counted(pour)
  claim result.marks == believed_marks(pour, casting, waxes.map(it => it.wax))

  (legible, written) =
    (marks_in(pour.castings[casting].mark), count_marks(pour.castings[casting].mark))
  names_a_join = legible.count(mark => mark.is_whole()) == 2
  prove legible == marks_on(pour, casting)
  Clue {
    casting,
    marks: legible.filter(mark => is_possible(pour, casting, mark, waxes, names_a_join)),
    written,
    blanks: written - legible.size,
  }
}

// If a casting's two whole marks name a join, then ruling that out says that they're misread.
fn is_possible(
  pour: Pour,
  casting: Int,
  mark: Mark,
  waxes: [MarkedWax],
  names_a_join: Bool,
) -> Bool {
  claim if are_marked(pour, waxes) and names_a_join == has_two_whole_marks(pour, casting) {
    result == is_believed(pour, casting, mark, waxes.map(it => it.wax))
  }

  waxes.any(
    it => mark.could_be(it.mark)
      and not pour.was_listed_before(casting, it.wax)
      and not pour.ruled_out.any(
        wrong => wrong.casting == casting
          and wrong.has_wax(it.wax)
          and (names_a_join or not wrong.is_joined())
      )
  )
}

fn singles(clue: Clue, waxes: [MarkedWax]) -> List<Pairing> {
  waxes
    .filter(it => clue.marks.all(mark => mark.could_be(it.mark)))
    .map(it => Pairing { casting: clue.casting, wax: it.wax })
}

fn named(clue: Clue, waxes: [MarkedWax]) -> List<Pairing> {
  waxes
    .filter(it => it.mark.is_whole() and clue.marks.has(it.mark))
    .map(it => Pairing { casting: clue.casting, wax: it.wax })
}

// A casting is at most two sections, so one with more marks is offered each wax that could be on
// it.
fn on_one_gate(clue: Clue, waxes: [MarkedWax]) -> List<Pairing> {
  waxes
    .filter(it => clue.blanks > 0 or clue.marks.any(mark => mark.could_be(it.mark)))
    .map(it => Pairing { casting: clue.casting, wax: it.wax })
}

fn pairs(clue: Clue, waxes: [MarkedWax]) -> List<Pairing> {
  proved require every later, it in waxes {
    every earlier in 0..later { waxes[earlier].wax < it.wax }
  }

  claim every pairing in result {
    any first in waxes {
      any second in waxes {
        pairing == Pairing { casting: clue.casting, wax: first.wax, second: second.wax }
          and first.wax < second.wax
          and could_be_both(clue.marks, first.mark, second.mark)
      }
    }
  }

  claim every first in waxes {
    every second in waxes {
      if first.wax < second.wax and could_be_both(clue.marks, first.mark, second.mark) {
        result.has(Pairing { casting: clue.casting, wax: first.wax, second: second.wax })
      }
    }
  }

  var found = List<Pairing>()
  for at, first in waxes {
    for second in waxes[at + 1..] {
      if not could_be_joined(clue.marks, first.mark, second.mark) { continue }
      found.push(Pairing { casting: clue.casting, wax: first.wax, second: second.wax })
    }
  }

  found
}

// How far the weight is from what this round expects. Nobody knows what a gate weighs or how much
// of a short pour is gone, so any likely amount is as good as another.
fn miss_of(round: Round, deviation: Int) -> Int {
  claim result == miss_in(round, deviation)

  match round {
    :mark_and_weight | :part_mark_and_weight | :weight_alone => deviation.abs()
    :joined_with_mark | :joined_by_weight => distance_outside(deviation, 0, max_gate)
    :two_marks_and_likely_weight | :mark_and_likely_weight | :part_marks_and_likely_weight =>
      strain_of(deviation)
    :two_marks_alone | :mark_alone => 0
    :short_by_weight => distance_outside(deviation, -max_shortfall, 0)
  }
}

// Where marks alone decide, no weight is turned away, but the less likely one can still lose.
fn lean_of(round: Round, clue: Clue, deviation: Int) -> Int {
  claim result == lean_in(round, clue.marks, clue.written, deviation)

  names_one = clue.written <= 2 and clue.marks.count(mark => mark.is_whole()) == 1
  is_weighed = round == :two_marks_alone or (round == :mark_alone and names_one)
  if is_weighed { strain_of(deviation) } else { 0 }
}

// How unlikely a weight is for a casting that's short, or has a gate left on. What's too much is
// taken as a share of the casting, so that waxes a little apart stay so however heavy it is.
fn strain_of(deviation: Int) -> Int {
  claim result == strain(deviation)

  unexplained = if deviation > max_gate {
    1000 - 1000 * (1000 + max_gate) / (1000 + deviation)
  } else {
    distance_outside(deviation, -max_shortfall, max_gate)
  }

  unexplained / strain_discount
}

fn distance_outside(deviation: Int, low: Int, high: Int) -> Int {
  (deviation - deviation.clamp(low, high)).abs()
}
