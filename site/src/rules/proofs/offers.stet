// Each plausible pairing is a candidate in some round, unless one of its pieces has an offer by
// then.
part of proposals

spec fn is_due(pour: Pour, gauge: Gauge, pairing: Pairing, round: Round) -> Bool {
  opaque

  if round == :mark_alone { return is_named(pour, pairing) }

  marks = marks_on(pour, pairing.casting)
  is_unobstructed(pour, pairing)
    and round != :mark_and_likely_weight
    and has_turn(pour, round, pairing.casting, marks)
    and pairing.is_joined() == is_for_joins(round)
    and miss_in(round, gauge.off_by(pour, pairing)) <= gauge.tolerance
}

spec fn Proposals.offer_what_is_due(self, rounds: Int, pour: Pour, gauge: Gauge) -> Bool {
  every pairing: Pairing {
    every round: Round {
      if Int(round) < rounds and is_due(pour, gauge, pairing, round) { @offer_part_of(pairing) }
    }
  }
}

proof fn plausible_is_due(pour: Pour, gauge: Gauge, pairing: Pairing) {
  require is_plausible(pour, gauge, pairing)
  claim is_due(pour, gauge, Pairing { ..pairing, second: none }, :mark_alone)
    or is_due(pour, gauge, pairing, :short_by_weight)
    or is_due(pour, gauge, pairing, :joined_with_mark)
    or is_due(pour, gauge, pairing, :joined_by_weight)
}

proof fn round_offers_what_is_due(
  turn: Turn,
  before: Proposals,
  found: [Candidate],
  after: Proposals,
) {
  require is_round(turn, before, found, after)
  require before.offer_what_is_due(Int(turn.round), turn.pour, turn.gauge)
  claim after.offer_what_is_due(Int(turn.round) + 1, turn.pour, turn.gauge)

  prove every pairing: Pairing {
    if is_due(turn.pour, turn.gauge, pairing, turn.round) and not before.offer_part_of(pairing) {
      after.offer_part_of(pairing)
    }
  } by {
    due_is_admitted(turn, before, pairing)
  }
}

proof fn due_is_admitted(turn: Turn, before: Proposals, pairing: Pairing) {
  require before.leave_in_play(turn.pour, turn.waxes, turn.castings)
  require is_due(turn.pour, turn.gauge, pairing, turn.round) and not before.offer_part_of(pairing)
  claim turn.admits(pairing) and turn.miss(pairing) <= turn.gauge.tolerance

  (pour, casting, second) = (turn.pour, pairing.casting, pairing.second else pairing.wax)
  prove not before.offer_casting(casting)
    and not before.offer_wax(pairing.wax)
    and not before.offer_wax(second)
  if turn.round == :mark_alone {
    prove every mark in marks_on(pour, casting) {
      if mark.could_be(mark_of(pour, pairing.wax)) { turn.marks(casting).has(mark) }
    }
  } else {
    prove is_unobstructed(pour, pairing)
    filter_all(marks_on(pour, casting), mark => is_believed(pour, casting, mark, turn.waxes))
  }

  prove turn.offers(casting, pairing.wax) and turn.offers(casting, second)
}

// The first round only offers whole marks, and the first three only single sections that nearly
// fit.
spec fn could_be_offered(pour: Pour, gauge: Gauge, pairing: Pairing, rounds: Int) -> Bool {
  not pour.ruled_out.has(pairing)
    and is_of_one_pour(pour, pairing)
    and (rounds > 1 or is_by_mark(pour, pairing))
    and (rounds > 3 or is_single_within(pour, gauge, pairing, 2 * gauge.tolerance))
}

spec fn Proposals.are_well_founded(self, rounds: Int, pour: Pour, gauge: Gauge) -> Bool {
  @all_offers(it => could_be_offered(pour, gauge, it, rounds))
    and @tied.all(one => @tied.all(other => one == other or one.pairing != other.pairing))
}

proof fn round_is_well_founded(
  turn: Turn,
  before: Proposals,
  found: [Candidate],
  after: Proposals,
) {
  require is_round(turn, before, found, after)
  require before.are_well_founded(Int(turn.round), turn.pour, turn.gauge)
  claim after.are_well_founded(Int(turn.round) + 1, turn.pour, turn.gauge)

  prove found.all(one => before.tied.all(other => one.pairing != other.pairing))
}

spec fn Proposals.have_favorites(self, rounds: Int, pour: Pour, gauge: Gauge) -> Bool {
  every pairing: Pairing {
    if is_favorite(pour, gauge, pairing) and rounds >= rounds_to_win(pour, pairing) {
      @clear.any(it => it.pairing == pairing)
    }
  }
}

spec fn rounds_to_win(pour: Pour, pairing: Pairing) -> Int {
  if is_by_mark(pour, pairing) { 1 } else { 3 }
}

// After its round, some offer has one of a favorite's pieces. That can only be the favorite itself,
// and a tie would need a rival.
proof fn round_proposes_favorites(
  turn: Turn,
  before: Proposals,
  found: [Candidate],
  after: Proposals,
) {
  spec rounds = Int(turn.round) + 1

  require is_round(turn, before, found, after)
  require before.have_favorites(Int(turn.round), turn.pour, turn.gauge)
  require after.are_after(rounds, turn.pour, turn.gauge)
    and after.are_well_founded(rounds, turn.pour, turn.gauge)
    and after.offer_what_is_due(rounds, turn.pour, turn.gauge)

  claim after.have_favorites(rounds, turn.pour, turn.gauge)

  prove every pairing: Pairing {
    if is_favorite(turn.pour, turn.gauge, pairing) and rounds == rounds_to_win(turn.pour, pairing) {
      after.clear.any(it => it.pairing == pairing)
    }
  }
}
