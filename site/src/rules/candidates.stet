// Finds the pairings that the marks and the weights make plausible.
import ./contest { Candidate }
import ./gauge { Gauge, max_gate }
import ./marks { Mark, marks_in }
import ./pour { Pairing, Pour }

// The kinds of evidence, from the strongest to the weakest. Each has a round of its own.
pub type Round =
  | mark_and_weight
  | part_mark_and_weight
  | weight_alone
  | joined_with_mark
  | mark_alone
  | joined_by_weight
  | short_by_weight

// An unmarked casting is only taken for a short pour if it lacks at most this, in tenths of a
// percent.
const max_shortfall = 400

// This is more than any deviation that fits, so stronger evidence always wins.
const doubt_per_round = 1000

// How much of a casting's mark is there to go on.
type Legibility = blank | partial | whole

// `marks` leaves out those that no wax could have had, since they must have been misread.
type Clue { casting: Int, marks: List<Mark> }

fn Clue.legibility(self) -> Legibility {
  if @marks.is_empty() { return :blank }
  if @marks.any(mark => mark.is_whole()) { :whole } else { :partial }
}

// Each of its marks has to be a different one of the waxes'.
fn Clue.agrees_with(self, first: Mark, second: Mark) -> Bool {
  match @marks {
    [] => true
    [mark] => mark.could_be(first) or mark.could_be(second)
    [a, b] =>
      (a.could_be(first) and b.could_be(second)) or (a.could_be(second) and b.could_be(first))
    else => false
  }
}

type MarkedWax { wax: Int, mark: Mark }

// Returns one round's candidates, among the pieces that are still in play.
pub fn candidates(
  pour: Pour,
  gauge: Gauge,
  round: Round,
  waxes: [Int],
  castings: [Int],
) -> List<Candidate> {
  marked = waxes.map(wax => MarkedWax { wax, mark: Mark(pour.waxes[wax].mark) })
  clues = castings.map(casting => clue_for(pour, casting, marked))
  spoken_for = Set.of(clues.flat_map(clue => clue.marks.filter(mark => mark.is_whole())))

  var found = List<Candidate>()
  for clue in clues {
    if not takes_part(round, clue.legibility()) { continue }

    // A wax whose mark can be read on one casting isn't offered to another.
    offered = marked.filter(it => clue.marks.has(it.mark) or not spoken_for.has(it.mark))
    is_joined = round is :joined_with_mark | :joined_by_weight
    for pairing in if is_joined { pairs(clue, offered) } else { singles(clue, offered) } {
      miss = miss_of(round, clue, gauge.deviation(pour, pairing))
      if miss > 2 * gauge.tolerance or pour.ruled_out.has(pairing) { continue }
      doubt = Int(round) * doubt_per_round + miss
      found.push(Candidate { pairing, doubt, is_near_miss: miss > gauge.tolerance })
    }
  }

  found
}

table takes_part(round: Round, legibility: Legibility) -> Bool {
  :mark_and_weight or :joined_with_mark or :mark_alone | :whole => true
  :part_mark_and_weight                 | :partial              => true
  :weight_alone                         | :blank                => true
  :joined_by_weight or :short_by_weight | :partial or :blank    => true
  _                                     | _                     => false
}

fn clue_for(pour: Pour, casting: Int, waxes: [MarkedWax]) -> Clue {
  marks = marks_in(pour.castings[casting].mark).filter(
    mark => waxes.any(
      it => mark.could_be(it.mark) and not pour.ruled_out.has(Pairing { casting, wax: it.wax })
    )
  )
  Clue { casting, marks }
}

fn singles(clue: Clue, waxes: [MarkedWax]) -> List<Pairing> {
  waxes
    .filter(it => clue.marks.all(mark => mark.could_be(it.mark)))
    .map(it => Pairing { casting: clue.casting, wax: it.wax })
}

fn pairs(clue: Clue, waxes: [MarkedWax]) -> List<Pairing> {
  var found = List<Pairing>()
  for at, first in waxes {
    for second in waxes[at + 1..] {
      if not clue.agrees_with(first.mark, second.mark) { continue }
      found.push(Pairing { casting: clue.casting, wax: first.wax, second: second.wax })
    }
  }

  found
}

// How far the weight is from what this round expects. Nobody knows what a gate weighs or how much
// of a short pour is gone, so any likely amount is as good as another.
fn miss_of(round: Round, clue: Clue, deviation: Int) -> Int {
  expected = match round {
    :mark_and_weight | :part_mark_and_weight | :weight_alone => 0
    :joined_with_mark if clue.marks.count(mark => mark.is_whole()) == 2 => deviation
    :joined_with_mark | :joined_by_weight => deviation.clamp(0, max_gate)
    :mark_alone => deviation
    :short_by_weight => deviation.clamp(-max_shortfall, 0)
  }

  (deviation - expected).abs()
}
