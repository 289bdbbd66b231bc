// README.md's rules of evidence, restated for the claims. None of this is run.
import ./contest { Candidate }
import ./gauge { Gauge }
import ./marks { Mark, count_marks, marks_in }
import ./pour { Pairing, Pour }
import ./rounds { Round }

pub spec fn mark_of(pour: Pour, wax: Int) -> Mark {
  opaque

  listed = pour.waxes.get(wax) else return Mark("")
  Mark(listed.mark)
}

pub spec fn marks_on(pour: Pour, casting: Int) -> [Mark] {
  opaque

  listed = pour.castings.get(casting) else return []
  marks_in(listed.mark)
}

pub spec fn marks_written(pour: Pour, casting: Int) -> Int {
  opaque

  listed = pour.castings.get(casting) else return 0
  count_marks(listed.mark)
}

pub spec fn looks_joined(pour: Pour, casting: Int) -> Bool { marks_written(pour, casting) > 1 }

// Those that can't be read at all, as in "A1+?".
pub spec fn blank_marks(pour: Pour, casting: Int) -> Int {
  opaque

  marks_written(pour, casting) - marks_on(pour, casting).size
}

// Whether the whole of the wax's mark can be read on the casting.
pub spec fn shows_mark(pour: Pour, casting: Int, wax: Int) -> Bool {
  mark_of(pour, wax).is_whole() and marks_on(pour, casting).has(mark_of(pour, wax))
}

// The wax is a fresh one, and the casting was on the bench when it was recorded.
pub spec fn predates(pour: Pour, casting: Int, wax: Int) -> Bool {
  opaque

  fresh = pour.fresh.get(wax - pour.line_count()) else return false
  any earlier in fresh.earlier_castings { earlier == casting }
}

// The casting wasn't on the bench before either wax was recorded, and both are fresh or neither is.
pub spec fn is_of_one_pour(pour: Pour, pairing: Pairing) -> Bool {
  not predates(pour, pairing.casting, pairing.wax)
    and if pairing.second is some(second) {
      not predates(pour, pairing.casting, second)
        and pour.is_fresh(second) == pour.is_fresh(pairing.wax)
    }
}

// A mark that none of these waxes could have had is taken as misread.
pub spec fn believed_marks(pour: Pour, casting: Int, waxes: [Int]) -> [Mark] {
  opaque

  marks_on(pour, casting).filter(mark => is_believed(pour, casting, mark, waxes))
}

pub spec fn is_believed(pour: Pour, casting: Int, mark: Mark, waxes: [Int]) -> Bool {
  waxes.any(
    wax => mark.could_be(mark_of(pour, wax))
      and not predates(pour, casting, wax)
      and not pour.ruled_out.any(
        it => it.casting == casting
          and (it.wax == wax or (it.second is some(second) and second == wax))
          and (it.second is none or has_two_whole_marks(pour, casting))
      )
  )
}

pub spec fn has_two_whole_marks(pour: Pour, casting: Int) -> Bool {
  marks_on(pour, casting).count(mark => mark.is_whole()) == 2
}

pub spec fn marks_agree(pour: Pour, marks: [Mark], pairing: Pairing) -> Bool {
  first = mark_of(pour, pairing.wax)
  other = pairing.second else return marks.all(mark => mark.could_be(first))
  could_be_both(marks, first, mark_of(pour, other))
}

// Where a mark alone decides, the wax's is enough, whatever else is on the casting.
pub spec fn marks_allow(pour: Pour, round: Round, marks: [Mark], pairing: Pairing) -> Bool {
  own = mark_of(pour, pairing.wax)
  pairing.is_joined() == is_for_joins(round)
    and if round == :mark_alone and marks_written(pour, pairing.casting) > 2 {
      could_be_among(pour, marks, pairing)
    } else if round is :mark_and_likely_weight | :mark_alone {
      own.is_whole() and marks.has(own)
    } else {
      marks_agree(pour, marks, pairing)
    }
}

// One of the casting's marks could be the wax's, or can't be read at all.
pub spec fn could_be_among(pour: Pour, marks: [Mark], pairing: Pairing) -> Bool {
  blank_marks(pour, pairing.casting) > 0
    or marks.any(mark => mark.could_be(mark_of(pour, pairing.wax)))
}

pub spec fn is_for_joins(round: Round) -> Bool {
  round is :joined_with_mark | :two_marks_and_likely_weight | :two_marks_alone
    or round is :joined_by_weight | :part_marks_and_likely_weight
}

pub spec fn could_be_both(marks: [Mark], first: Mark, second: Mark) -> Bool {
  if marks.size == 0 { return true }
  if marks.size == 1 { return marks[0].could_be(first) or marks[0].could_be(second) }
  marks.size == 2
    and ((marks[0].could_be(first) and marks[1].could_be(second))
      or (marks[0].could_be(second) and marks[1].could_be(first)))
}

// Whether a casting with these marks has its turn in this round. One that looks joined has to wait
// until joins have been tried, since a small section can hide in a large one's tolerance.
pub spec fn has_turn(pour: Pour, round: Round, casting: Int, marks: [Mark]) -> Bool {
  if round == :mark_alone and marks_written(pour, casting) > 2 { return true }
  if marks.size + blank_marks(pour, casting) > 2 { return false }

  is_legible = marks.any(mark => mark.is_whole())
  is_joined = looks_joined(pour, casting)
  names_two = marks.size == 2 or (marks.size == 1 and blank_marks(pour, casting) != 0)
  match round {
    :mark_and_weight => is_legible and not is_joined
    :part_mark_and_weight => not is_legible and marks.size > 0 and not is_joined
    :weight_alone => marks.size == 0
    :joined_with_mark | :mark_alone => is_legible
    :two_marks_and_likely_weight => is_legible and names_two
    :two_marks_alone => is_legible and marks.size == 2
    :mark_and_likely_weight => is_legible and marks.size == 1
    :joined_by_weight | :short_by_weight => not is_legible
    :part_marks_and_likely_weight => not is_legible and names_two
  }
}

// How far a weight is outside what the round allows: up to 8% over for a gate, up to 40% under for
// a short pour, either for a likely weight, and anything if the marks alone decide.
pub spec fn miss_in(round: Round, off_by: Int) -> Int {
  claim result >= 0

  match round {
    :two_marks_alone | :mark_alone => 0
    :two_marks_and_likely_weight | :mark_and_likely_weight | :part_marks_and_likely_weight =>
      strain(off_by)
    :joined_with_mark | :joined_by_weight => max(0, max(-off_by, off_by - 80))
    :short_by_weight => max(0, max(-400 - off_by, off_by))
    else => off_by.abs()
  }
}

// How unlikely a weight is for a marked casting. It's a quarter of what it lacks beyond 40%, or of
// the share of it that's beyond 8% over.
pub spec fn strain(off_by: Int) -> Int {
  opaque

  claim result >= 0
  claim off_by < -1000 or result <= 250

  (max(0, -400 - off_by) + 1000 - 1_080_000 / max(1080, 1000 + off_by)) / 4
}

// Marks alone still prefer the likelier weight, unless they name more sections than are offered.
pub spec fn lean_in(round: Round, marks: [Mark], written: Int, off_by: Int) -> Int {
  match round {
    :two_marks_alone => strain(off_by)
    :mark_alone if written <= 2 and marks.count(mark => mark.is_whole()) == 1 => strain(off_by)
    else => 0
  }
}

// One round, and the pieces that are still in play in it.
pub spec data Turn { pour: Pour, gauge: Gauge, round: Round, waxes: [Int], castings: [Int] }

pub spec fn Turn.marks(self, casting: Int) -> [Mark] { believed_marks(@pour, casting, @waxes) }

pub spec fn Turn.miss(self, pairing: Pairing) -> Int {
  miss_in(@round, @gauge.off_by(@pour, pairing))
}

// What ranks the candidates of one round.
pub spec fn Turn.doubt(self, pairing: Pairing) -> Int {
  written = marks_written(@pour, pairing.casting)
  @miss(pairing) + lean_in(@round, @marks(pairing.casting), written, @gauge.off_by(@pour, pairing))
}

// A wax whose mark can be read on one casting isn't offered to another.
pub spec fn Turn.offers(self, casting: Int, wax: Int) -> Bool {
  mark = mark_of(@pour, wax)
  @waxes.has(wax) and (@marks(casting).has(mark) or not @is_spoken_for(wax))
}

// A casting that was listed before a fresh wax doesn't keep it from another.
pub spec fn Turn.is_spoken_for(self, wax: Int) -> Bool {
  mark = mark_of(@pour, wax)
  mark.is_whole()
    and @castings.any(casting => @marks(casting).has(mark) and not predates(@pour, casting, wax))
}

pub spec fn Turn.considers(self, pairing: Pairing) -> Bool {
  @offers(pairing.casting, pairing.wax)
    and (if pairing.second is some(second) {
      pairing.wax < second and @offers(pairing.casting, second)
    })
    and marks_allow(@pour, @round, @marks(pairing.casting), pairing)
}

pub spec fn Turn.admits(self, pairing: Pairing) -> Bool {
  @castings.has(pairing.casting)
    and has_turn(@pour, @round, pairing.casting, @marks(pairing.casting))
    and @considers(pairing)
    and @miss(pairing) <= 2 * @gauge.tolerance
    and not @pour.ruled_out.has(pairing)
    and is_of_one_pour(@pour, pairing)
}

pub spec fn Turn.scores(self, candidate: Candidate) -> Bool {
  candidate.doubt == 1000 * Int(@round) + @doubt(candidate.pairing)
    and candidate.is_near_miss == (@miss(candidate.pairing) > @gauge.tolerance)
}

// These are all of its candidates, and nothing else.
pub spec fn Turn.yields(self, found: [Candidate]) -> Bool {
  found.all(it => @admits(it.pairing) and @scores(it)) and every pairing: Pairing {
    if @admits(pairing) { found.any(it => it.pairing == pairing) }
  }
}

pub spec fn is_ascending(pieces: [Int]) -> Bool {
  every later, piece in pieces {
    every earlier in 0..later { pieces[earlier] < piece }
  }
}
