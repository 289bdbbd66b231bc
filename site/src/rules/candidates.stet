// Finds the pairings that the marks and the weights make plausible.
import ./contest { Candidate }
import ./evidence {
  Turn, believed_marks, blank_marks, could_be_among, could_be_both, has_two_whole_marks,
  is_ascending, is_believed, is_of_one_pour, mark_of, marks_agree, marks_written,
}
import ./gauge { Gauge }
import ./marks { Mark, Marking, Sections, could_be_joined, sections_for }
import ./pour { Pairing, Pour }
import ./rounds { Offer, Round, Weighing, shape_of, trial_in }

part proofs/candidates

// This is more than any deviation that fits, so stronger evidence always wins.
const doubt_per_round = 1000

// `believed` leaves out the marks that no wax could have had, since they must have been misread.
type Clue { casting: Int, written: Sections, believed: Marking }

type MarkedWax { wax: Int, mark: Mark }

// Returns one round's candidates, among the pieces that are still in play.
pub fn candidates(
  pour: Pour,
  gauge: Gauge,
  round: Round,
  waxes: [Int],
  castings: [Int],
) -> List<Candidate> {
  proved require is_ascending(waxes)
  spec turn = Turn { pour, gauge, round, waxes, castings }
  claim turn.yields(result)

  marked = waxes.map(wax => MarkedWax { wax, mark: Mark(pour.waxes[wax].mark) })
  prove marked.map(it => it.wax) == waxes
  prove are_marked(pour, marked)
  clues = castings.map(casting => clue_for(pour, casting, marked))
  spoken_for = spoken_for_waxes(pour, clues, marked)
  prove every clue in clues { clue.is_read(pour, waxes) }
  prove every wax in waxes { spoken_for.has(wax) == turn.is_spoken_for(wax) }

  var found = List<Candidate>()
  for next, clue in clues {
    invariant found.all(it => turn.admits(it.pairing) and turn.scores(it))
    invariant every pairing: Pairing {
      if turn.admits(pairing) and castings[..next].has(pairing.casting) {
        found.any(it => it.pairing == pairing)
      }
    }

    (offer, weighing) = trial_in(round, clue.written, shape_of(clue.believed)) else {
      proof no_trial_admits_nothing(turn, clue)
      continue
    }

    offered = clue.offered(marked, spoken_for)
    prove are_offered(offered, turn, clue.casting)
    pairings = pairings_for(pour, clue, offered, offer)
    own = scored(pour, gauge, round, weighing, pairings)
    proof trial_yields_its_candidates(turn, clue, offered, pairings, own)
    found.append(own)
  }

  found
}

// A wax whose mark can be read on one casting isn't offered to another.
fn Clue.offered(self, waxes: [MarkedWax], spoken_for: Set<Int>) -> List<MarkedWax> {
  claim if are_in_order(waxes) { are_in_order(result) }
  claim result.all(it => waxes.has(it))

  waxes.filter(it => @believed.legible.has(it.mark) or not spoken_for.has(it.wax))
}

fn spoken_for_waxes(pour: Pour, clues: [Clue], waxes: [MarkedWax]) -> Set<Int> {
  claim every wax: Int {
    result.has(wax)
      == waxes.any(it => it.wax == wax and clues.any(clue => clue.speaks_for(pour, it)))
  }

  Set.of(waxes.filter(it => clues.any(clue => clue.speaks_for(pour, it))).map(it => it.wax))
}

fn Clue.speaks_for(self, pour: Pour, named: MarkedWax) -> Bool {
  @believed.legible.has(named.mark)
    and named.mark.is_whole()
    and not pour.was_listed_before(@casting, named.wax)
}

fn pairings_for(pour: Pour, clue: Clue, waxes: [MarkedWax], offer: Offer) -> List<Pairing> {
  proved require are_marked(pour, waxes) and clue.is_counted(pour)
  claim clue.allows_just(pour, offer, waxes, result)

  match offer {
    :singles => singles(clue, waxes)
    :joins => joins(clue, waxes)
    :named => named(clue, waxes)
    :on_gate => on_gate(clue, waxes)
  }
}

fn scored(
  pour: Pour,
  gauge: Gauge,
  round: Round,
  weighing: Weighing,
  pairings: [Pairing],
) -> List<Candidate> {
  claim are_scored(result, pour, gauge, round, weighing, pairings)

  var found = List<Candidate>()
  for pairing in pairings {
    deviation = gauge.deviation(pour, pairing)
    miss = weighing.miss(deviation)
    if miss > 2 * gauge.tolerance or pour.ruled_out.has(pairing) { continue }
    if mixes_pours(pour, pairing) { continue }
    doubt = Int(round) * doubt_per_round + miss + weighing.lean(deviation)
    found.push(Candidate { pairing, doubt, is_near_miss: miss > gauge.tolerance })
  }

  found
}

// A fresh wax was poured after the first waxes, and after the castings that were already listed.
fn mixes_pours(pour: Pour, pairing: Pairing) -> Bool {
  claim result == not is_of_one_pour(pour, pairing)

  second = pairing.second else pairing.wax
  pour.is_fresh(pairing.wax) != pour.is_fresh(second)
    or pour.was_listed_before(pairing.casting, pairing.wax)
    or pour.was_listed_before(pairing.casting, second)
}

fn clue_for(pour: Pour, casting: Int, waxes: [MarkedWax]) -> Clue {
  proved require are_marked(pour, waxes)
  claim result.casting == casting and result.is_read(pour, waxes.map(it => it.wax))

  marking = pour.marking(casting)
  names_a_join = marking.legible.count(mark => mark.is_whole()) == 2
  legible = marking.legible.filter(mark => is_possible(pour, casting, mark, waxes, names_a_join))
  Clue {
    casting,
    written: sections_for(marking.count()),
    believed: Marking { legible, blanks: marking.blanks },
  }
}

// If a casting's two whole marks name a join, then ruling that out says that they're misread.
fn is_possible(
  pour: Pour,
  casting: Int,
  mark: Mark,
  waxes: [MarkedWax],
  names_a_join: Bool,
) -> Bool {
  claim if are_marked(pour, waxes) and names_a_join == has_two_whole_marks(pour, casting) {
    result == is_believed(pour, casting, mark, waxes.map(it => it.wax))
  }

  waxes.any(
    it => mark.could_be(it.mark)
      and not pour.was_listed_before(casting, it.wax)
      and not pour.ruled_out.any(
        wrong => wrong.casting == casting
          and wrong.has_wax(it.wax)
          and (names_a_join or not wrong.is_joined())
      )
  )
}

fn singles(clue: Clue, waxes: [MarkedWax]) -> List<Pairing> {
  waxes
    .filter(it => clue.believed.legible.all(mark => mark.could_be(it.mark)))
    .map(it => Pairing { casting: clue.casting, wax: it.wax })
}

fn named(clue: Clue, waxes: [MarkedWax]) -> List<Pairing> {
  waxes
    .filter(it => it.mark.is_whole() and clue.believed.legible.has(it.mark))
    .map(it => Pairing { casting: clue.casting, wax: it.wax })
}

fn on_gate(clue: Clue, waxes: [MarkedWax]) -> List<Pairing> {
  waxes
    .filter(
      it => clue.believed.blanks > 0 or clue.believed.legible.any(mark => mark.could_be(it.mark))
    )
    .map(it => Pairing { casting: clue.casting, wax: it.wax })
}

fn joins(clue: Clue, waxes: [MarkedWax]) -> List<Pairing> {
  proved require every later, it in waxes {
    every earlier in 0..later { waxes[earlier].wax < it.wax }
  }

  claim every pairing in result {
    any first in waxes {
      any second in waxes {
        pairing == Pairing { casting: clue.casting, wax: first.wax, second: second.wax }
          and first.wax < second.wax
          and could_be_both(clue.believed.legible, first.mark, second.mark)
      }
    }
  }

  claim every first in waxes {
    every second in waxes {
      if first.wax < second.wax and could_be_both(clue.believed.legible, first.mark, second.mark) {
        result.has(Pairing { casting: clue.casting, wax: first.wax, second: second.wax })
      }
    }
  }

  var found = List<Pairing>()
  for at, first in waxes {
    for second in waxes[at + 1..] {
      if not could_be_joined(clue.believed.legible, first.mark, second.mark) { continue }
      found.push(Pairing { casting: clue.casting, wax: first.wax, second: second.wax })
    }
  }

  found
}
