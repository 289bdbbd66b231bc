// A winner that picked one twin couldn't have beaten its mirror image. So a better winner must have
// taken the other twin, and the same goes for that one. They can't each be better than the last.
part of proposals

proof fn round_picks_no_twin(turn: Turn, before: Proposals, found: [Candidate], after: Proposals) {
  require is_round(turn, before, found, after) and before.never_pick_a_twin(turn.pour, turn.gauge)
  require before.tie_both_twins(turn.pour, turn.gauge)
  claim after.never_pick_a_twin(turn.pour, turn.gauge)

  (pour, gauge) = (turn.pour, turn.gauge)
  prove every offer in after.clear { after.spares_twins(offer.pairing, pour, gauge) } by {
    if not before.clear.has(offer) { winner_spares_twins(turn, before, found, after, offer) }
    prove before.spares_twins(offer.pairing, pour, gauge)
  }
}

proof fn winner_spares_twins(
  turn: Turn,
  before: Proposals,
  found: [Candidate],
  after: Proposals,
  winner: Candidate,
) {
  require is_round(turn, before, found, after) and before.never_pick_a_twin(turn.pour, turn.gauge)
  require before.tie_both_twins(turn.pour, turn.gauge)
  require after.clear.has(winner) and not before.clear.has(winner)
  claim before.spares_twins(winner.pairing, turn.pour, turn.gauge)

  (pour, gauge, pairing) = (turn.pour, turn.gauge, winner.pairing)
  prove every offer in before.clear {
    before.spares_twins(offer.pairing, pour, gauge) and not offer.pairing.shares_piece(pairing)
  }

  prove every option in before.tied { not pairing.shares_piece(option.pairing) }
  prove every left in 0..pour.waxes.size {
    every right in 0..pour.waxes.size {
      if are_twin_waxes(pour, gauge, left, right) and pairing.has_wax(left) {
        pairing.has_wax(right)
      }
    }
  } by {
    prove are_twin_waxes(pour, gauge, right, left)
    twin_waxes_stay_together(turn, before, found, after, left, right)
  }

  prove every other in 0..pour.castings.size {
    if are_twin_castings(pour, gauge, pairing.casting, other) {
      before.tied.any(it => it.pairing.casting == other)
    }
  } by {
    if not before.offer_casting(other) {
      twin_castings_wait(turn, before, found, after, pairing.casting, other)
    }
  }
}

proof fn twin_waxes_stay_together(
  turn: Turn,
  before: Proposals,
  found: [Candidate],
  after: Proposals,
  left: Size,
  right: Size,
) {
  require is_round(turn, before, found, after)
  require are_twin_waxes(turn.pour, turn.gauge, left, right)
    and are_twin_waxes(turn.pour, turn.gauge, right, left)
  require not before.hold_wax(left) and not before.hold_wax(right)
  claim after.clear.all(it => not splits(it, left, right))

  prove every winner in after.clear {
    if splits(winner, left, right) {
      after.clear.any(it => splits(it, left, right) and it.doubt < winner.doubt)
    }
  } by {
    (taken, spared) = if winner.pairing.has_wax(left) { (left, right) } else { (right, left) }
    twin_wax_goes_first(turn, before, found, after, winner, taken, spared)
  }

  prove every winner in after.clear { not splits(winner, left, right) } by {
    // One of them would have to be the best, so there are none.
    none_is_best(after.clear, it => splits(it, left, right), winner.doubt)
  }
}

spec fn splits(offer: Candidate, left: Size, right: Size) -> Bool {
  offer.pairing.has_wax(left) != offer.pairing.has_wax(right)
}

proof fn twin_wax_goes_first(
  turn: Turn,
  before: Proposals,
  found: [Candidate],
  after: Proposals,
  winner: Candidate,
  left: Size,
  right: Size,
) {
  require is_round(turn, before, found, after)
    and are_twin_waxes(turn.pour, turn.gauge, left, right)
  require not before.hold_wax(left) and not before.hold_wax(right)
  require after.clear.has(winner)
    and winner.pairing.has_wax(left)
    and not winner.pairing.has_wax(right)
  claim after.clear.any(
    it => it.pairing.has_wax(right) and not it.pairing.has_wax(left) and it.doubt < winner.doubt
  )

  twin_wax_is_as_plausible(turn, winner.pairing, left, right)
  image = mirror(winner.pairing, left, right)

  image_loses_to_another(turn, before, found, after, winner, image)
}

proof fn twin_castings_wait(
  turn: Turn,
  before: Proposals,
  found: [Candidate],
  after: Proposals,
  one: Size,
  other: Size,
) {
  require is_round(turn, before, found, after)
    and are_twin_castings(turn.pour, turn.gauge, one, other)
  require not before.offer_casting(one) and not before.offer_casting(other)
  claim after.clear.all(it => not has_either(it, one, other))

  prove every winner in after.clear {
    if has_either(winner, one, other) {
      after.clear.any(it => has_either(it, one, other) and it.doubt < winner.doubt)
    }
  } by {
    twin_casting_goes_first(
      turn,
      before,
      found,
      after,
      winner,
      if winner.pairing.casting == one { other } else { one },
    )
  }
}

spec fn has_either(offer: Candidate, one: Int, other: Int) -> Bool {
  offer.pairing.casting == one or offer.pairing.casting == other
}

proof fn twin_casting_goes_first(
  turn: Turn,
  before: Proposals,
  found: [Candidate],
  after: Proposals,
  winner: Candidate,
  other: Size,
) {
  require is_round(turn, before, found, after) and after.clear.has(winner)
  require are_twin_castings(turn.pour, turn.gauge, winner.pairing.casting, other)
  require not before.offer_casting(winner.pairing.casting) and not before.offer_casting(other)
  claim after.clear.any(it => it.pairing.casting == other and it.doubt < winner.doubt)

  twin_casting_is_as_plausible(turn, winner.pairing, other)
  image = Pairing { ..winner.pairing, casting: other }

  image_loses_to_another(turn, before, found, after, winner, image)
}

proof fn image_loses_to_another(
  turn: Turn,
  before: Proposals,
  found: [Candidate],
  after: Proposals,
  winner: Candidate,
  image: Pairing,
) {
  require is_round(turn, before, found, after) and after.clear.has(winner) and found.has(winner)
  require is_as_plausible(turn, winner.pairing, image)
  require image != winner.pairing and winner.pairing.shares_piece(image)
  require not before.clear.any(it => it.pairing.shares_piece(image))
  claim any it in after.clear {
    it.pairing.shares_piece(image)
      and not it.pairing.shares_piece(winner.pairing)
      and it.doubt < winner.doubt
  }

  prove found.any(it => it.pairing == image)
  prove every it in after.clear {
    it == winner
      or not (it.pairing.shares_piece(winner.pairing) or winner.pairing.shares_piece(it.pairing))
  }
}

// If a casting in a tie fits one twin, the other twin is in a tie too.
spec fn Proposals.tie_both_twins(self, pour: Pour, gauge: Gauge) -> Bool {
  opaque

  every left in 0..pour.waxes.size {
    every right in 0..pour.waxes.size {
      if are_twin_waxes(pour, gauge, left, right) and @tie_fits(left) {
        @tied.any(it => it.pairing.has_wax(right))
      }
    }
  }
}

proof fn round_ties_both_twins(
  turn: Turn,
  before: Proposals,
  found: [Candidate],
  after: Proposals,
) {
  require is_round(turn, before, found, after) and after.never_pick_a_twin(turn.pour, turn.gauge)
  require before.tie_both_twins(turn.pour, turn.gauge)
  claim after.tie_both_twins(turn.pour, turn.gauge)

  prove every option in after.tied {
    every left in 0..turn.pour.waxes.size {
      every right in 0..turn.pour.waxes.size {
        if are_twin_waxes(turn.pour, turn.gauge, left, right)
            and not option.is_near_miss
            and option.pairing.has_wax(left) {
          after.tied.any(it => it.pairing.has_wax(right))
        }
      }
    }
  } by {
    if not before.tied.has(option)
        and not before.tie_fits(right)
        and not option.pairing.has_wax(right) {
      image_is_tied(turn, before, found, after, option, left, right)
    }
  }
}

// No winner has taken the option's mirror image, which is too close to it to be dropped.
proof fn image_is_tied(
  turn: Turn,
  before: Proposals,
  found: [Candidate],
  after: Proposals,
  option: Candidate,
  left: Size,
  right: Size,
) {
  require is_round(turn, before, found, after) and after.never_pick_a_twin(turn.pour, turn.gauge)
  require are_twin_waxes(turn.pour, turn.gauge, left, right) and not before.tie_fits(right)
  require after.tied.has(option) and found.has(option) and not option.is_near_miss
  require option.pairing.has_wax(left) and not option.pairing.has_wax(right)
  claim after.tied.any(it => it.pairing.has_wax(right))

  image = mirror(option.pairing, left, right)
  prove are_twin_waxes(turn.pour, turn.gauge, right, left)

  // A winner that had one twin would have both, and the option has the other.
  prove every it in after.clear { not it.pairing.has_wax(right) }
  twin_wax_is_as_plausible(turn, option.pairing, left, right)
  prove found.any(it => it.pairing == image)
  prove every it in found {
    if it.pairing == image {
      is_worth_asking(it, after.tied, turn.gauge.tolerance * 3 / 5)
    }
  }
}
