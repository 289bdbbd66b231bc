// The table of rounds says what evidence.stet does.
part of candidates

spec fn are_marked(pour: Pour, waxes: [MarkedWax]) -> Bool {
  are_in_order(waxes) and waxes.all(it => it.mark == mark_of(pour, it.wax))
}

spec fn are_in_order(waxes: [MarkedWax]) -> Bool {
  every later, it in waxes {
    every earlier in 0..later { waxes[earlier].wax < it.wax }
  }
}

spec fn Clue.is_read(self, pour: Pour, waxes: [Int]) -> Bool {
  @believed.legible == believed_marks(pour, @casting, waxes) and @is_counted(pour)
}

spec fn Clue.is_counted(self, pour: Pour) -> Bool {
  (@written == :one) == (marks_written(pour, @casting) < 2)
    and (@written == :several) == (marks_written(pour, @casting) > 2)
    and @believed.blanks == blank_marks(pour, @casting)
}

spec fn Clue.allows(self, pour: Pour, offer: Offer, pairing: Pairing, waxes: [MarkedWax]) -> Bool {
  pairing.casting == @casting
    and waxes.any(it => it.wax == pairing.wax)
    and (if pairing.second is some(second) {
      pairing.wax < second and waxes.any(it => it.wax == second)
    })
    and is_of_offer(pour, offer, @believed.legible, pairing)
}

spec fn Clue.allows_just(
  self,
  pour: Pour,
  offer: Offer,
  waxes: [MarkedWax],
  pairings: [Pairing],
) -> Bool {
  pairings.all(pairing => @allows(pour, offer, pairing, waxes)) and every pairing: Pairing {
    if @allows(pour, offer, pairing, waxes) { pairings.has(pairing) }
  }
}

spec fn is_of_offer(pour: Pour, offer: Offer, marks: [Mark], pairing: Pairing) -> Bool {
  own = mark_of(pour, pairing.wax)
  pairing.is_joined() == (offer == :joins) and match offer {
    :singles | :joins => marks_agree(pour, marks, pairing)
    :named => own.is_whole() and marks.has(own)
    :on_gate => could_be_among(pour, marks, pairing)
  }
}

spec fn are_offered(offered: [MarkedWax], turn: Turn, casting: Int) -> Bool {
  offered.all(it => turn.offers(casting, it.wax)) and every wax in turn.waxes {
    if turn.offers(casting, wax) { offered.any(it => it.wax == wax) }
  }
}

spec fn are_scored(
  found: [Candidate],
  pour: Pour,
  gauge: Gauge,
  round: Round,
  weighing: Weighing,
  pairings: [Pairing],
) -> Bool {
  are_right = every it in found {
    off_by = gauge.off_by(pour, it.pairing)
    miss = weighing.miss(off_by)
    pairings.has(it.pairing)
      and not pour.ruled_out.has(it.pairing)
      and is_of_one_pour(pour, it.pairing)
      and miss <= 2 * gauge.tolerance
      and it.doubt == 1000 * Int(round) + miss + weighing.lean(off_by)
      and it.is_near_miss == (miss > gauge.tolerance)
  }

  are_right and every pairing in pairings {
    weighing.miss(gauge.off_by(pour, pairing)) > 2 * gauge.tolerance
      or pour.ruled_out.has(pairing)
      or not is_of_one_pour(pour, pairing)
      or found.any(it => it.pairing == pairing)
  }
}

proof fn no_trial_admits_nothing(turn: Turn, clue: Clue) {
  require clue.is_read(turn.pour, turn.waxes)
  require trial_in(turn.round, clue.written, shape_of(clue.believed)) is none
  claim every pairing: Pairing { pairing.casting != clue.casting or not turn.admits(pairing) }
}

proof fn trial_yields_its_candidates(
  turn: Turn,
  clue: Clue,
  offered: [MarkedWax],
  pairings: [Pairing],
  found: [Candidate],
) {
  require turn.castings.has(clue.casting) and clue.is_read(turn.pour, turn.waxes)
  require are_offered(offered, turn, clue.casting)
  require trial_in(turn.round, clue.written, shape_of(clue.believed)) is some((offer, weighing))
    and clue.allows_just(turn.pour, offer, offered, pairings)
    and are_scored(found, turn.pour, turn.gauge, turn.round, weighing, pairings)
  claim found.all(it => turn.admits(it.pairing) and turn.scores(it))
  claim every pairing: Pairing {
    if pairing.casting == clue.casting and turn.admits(pairing) {
      found.any(it => it.pairing == pairing)
    }
  }
}
