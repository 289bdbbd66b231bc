// Proposes matches for the pieces that she hasn't confirmed. Nothing here is stored: it's all
// worked out again whenever the pour or the multiple changes.
import ./candidates { candidates }
import ./contest { Candidate, Margin, clear_winners, is_taken, weakest_fits }
import ./evidence {
  Turn, has_turn, is_ascending, is_believed, is_for_joins, is_of_one_pour, mark_of, marks_on,
  miss_in,
}
import ./gauge { Gauge }
import ./groups { each_piece_is_linked, groups }
import ./plausible {
  is_by_mark, is_favorite, is_named, is_plausible, is_single_within, is_unobstructed,
}
import ./pour { Pairing, Pour }
import ./rounds { Round }
import ./twins {
  are_twin_castings, are_twin_waxes, is_as_plausible, mirror, twin_casting_is_as_plausible,
  twin_wax_is_as_plausible,
}

part proofs/rounds
part proofs/hands
part proofs/offers

// The candidates in `tied` are equally plausible, and wait for her decision.
pub type Proposals {
  pub readonly clear: List<Candidate> = [],
  pub readonly tied: List<Candidate> = [],
  // Only close.stet needs the last two, to tell which other waxes a proposed casting could be.
  //
  // The other single sections that each proposed casting was tried with in the round that it won.
  pub readonly runners_up: List<Pairing> = [],
  // The waxes that were still in play in the last round, since no offer had used them up.
  pub readonly spare_waxes: List<Int> = [],
}
  claim every later in 0..@clear.size {
    every earlier in 0..later {
      not @clear[earlier].pairing.shares_piece(@clear[later].pairing)
    }
  }
  claim every option in @tied { not is_taken(option, @clear) }

// Whether a proposed casting would be offered this wax, if she ruled out its own. It would be one
// that it was tried with, or one that's spare. Any other is kept for a tie.
pub fn Proposals.could_fall_back_on(self, pairing: Pairing) -> Bool {
  @spare_waxes.has(pairing.wax) or @runners_up.has(pairing)
}

// Each offer is of pieces that are on this pour's lists, and free.
pub spec fn Proposals.are_for(self, pour: Pour) -> Bool {
  @clear.all(offer => pour.can_confirm(offer.pairing))
    and @tied.all(offer => pour.can_confirm(offer.pairing))
}

pub spec fn Proposals.offer_wax(self, wax: Int) -> Bool {
  @clear.any(it => it.pairing.has_wax(wax)) or @tied.any(it => it.pairing.has_wax(wax))
}

spec fn Proposals.offer_casting(self, casting: Int) -> Bool {
  @clear.any(it => it.pairing.casting == casting) or @tied.any(it => it.pairing.casting == casting)
}

spec fn Proposals.offer_part_of(self, pairing: Pairing) -> Bool {
  @clear.any(it => it.pairing.shares_piece(pairing))
    or @tied.any(it => it.pairing.shares_piece(pairing))
}

spec fn Proposals.all_offers(self, holds: fn(Pairing) -> Bool) -> Bool {
  @clear.all(it => holds(it.pairing)) and @tied.all(it => holds(it.pairing))
}

pub fn propose(pour: Pour, gauge: Gauge) -> Proposals {
  claim result.are_for(pour)

  // Whatever the multiple, nothing that's offered has a piece of a confirmed match.
  claim every made in pour.matches {
    every offer in result.clear + result.tied { not made.pairing.shares_piece(offer.pairing) }
  }

  // It never picks between two hands, on either list.
  claim result.never_pick_a_twin(pour, gauge)

  // Pieces that could belong together are never all left over, and a clear favorite is proposed.
  claim every pairing: Pairing {
    if is_plausible(pour, gauge, pairing) { result.offer_part_of(pairing) }
  } by {
    plausible_is_due(pour, gauge, pairing)
  }

  claim every pairing: Pairing {
    if is_favorite(pour, gauge, pairing) { result.clear.any(it => it.pairing == pairing) }
  }

  // What she has ruled out doesn't come back.
  claim result.all_offers(it => not pour.ruled_out.has(it))

  // Nothing is offered for a replaced wax, and a fresh one is only offered with its own pour.
  claim result.all_offers(
    it => not pour.is_replaced(it.wax) and not pour.is_replaced(it.second else it.wax)
  )
  claim result.all_offers(it => is_of_one_pour(pour, it))

  // She's only asked about an option that has a rival within three fifths of the tolerance, or
  // better.
  claim are_open(result.tied, gauge.tolerance * 3 / 5)

  // Each wax that's left over is spare.
  claim result.keep_spare(pour)

  // To be told from a rival by weight, a candidate has to be closer by most of the tolerance.
  margin: Margin = gauge.tolerance * 3 / 5

  var proposals = Proposals {}
  for next, round in Round.all {
    // Each of these has a lemma below, which says that a round keeps it.
    invariant proposals.are_after(next, pour, gauge)
      and proposals.never_pick_a_twin(pour, gauge)
      and proposals.tie_both_twins(pour, gauge)
      and proposals.offer_what_is_due(next, pour, gauge)
      and proposals.are_well_founded(next, pour, gauge)
      and proposals.have_favorites(next, pour, gauge)
    invariant next == 0 or proposals.keep_spare(pour)

    (waxes, castings) = proposals.pieces_in_play(pour)
    found = candidates(pour, gauge, round, waxes, castings)
    entrants = found.filter(offer => pour.can_confirm(offer.pairing))
    spec turn = Turn { pour, gauge, round, waxes, castings }
    spec before = proposals
    proof all_can_enter(turn, before, found)
    proof filter_all(found, offer => pour.can_confirm(offer.pairing))
    proposals.hold_round(waxes, entrants, margin)
    proof round_keeps_order(turn, before, entrants, proposals)
    proof round_picks_no_twin(turn, before, entrants, proposals)
    proof round_ties_both_twins(turn, before, entrants, proposals)
    proof round_offers_what_is_due(turn, before, entrants, proposals)
    proof round_is_well_founded(turn, before, entrants, proposals)
    proof round_proposes_favorites(turn, before, entrants, proposals)
  }

  proposals
}

pub spec fn Proposals.keep_spare(self, pour: Pour) -> Bool {
  every wax in 0..pour.waxes.size {
    if pour.is_wax_free(wax) and not @offer_wax(wax) { @spare_waxes.has(wax) }
  }
}

// A wax is never proposed without its twin. A casting is only proposed if its twin is already
// waiting in a tie of its own.
spec fn Proposals.never_pick_a_twin(self, pour: Pour, gauge: Gauge) -> Bool {
  opaque

  every offer in @clear { @spares_twins(offer.pairing, pour, gauge) }
}

spec fn Proposals.spares_twins(self, pairing: Pairing, pour: Pour, gauge: Gauge) -> Bool {
  spares_waxes = every left in 0..pour.waxes.size {
    every right in 0..pour.waxes.size {
      if are_twin_waxes(pour, gauge, left, right) and pairing.has_wax(left) {
        pairing.has_wax(right)
      }
    }
  }

  spares_waxes and every other in 0..pour.castings.size {
    if are_twin_castings(pour, gauge, pairing.casting, other) {
      @tied.any(it => it.pairing.casting == other)
    }
  }
}

spec fn are_open(tied: [Candidate], margin: Int) -> Bool {
  every option in tied {
    any rival in tied {
      rival != option
        and rival.pairing.shares_piece(option.pairing)
        and if option.is_near_miss {
          not rival.is_near_miss and option.doubt < rival.doubt + margin
        } else {
          rival.doubt < option.doubt + margin
        }
    }
  }
}

// The ties of earlier rounds stay in the contest, so a weaker candidate can't make off with a wax
// that she has yet to decide about.
fn Proposals.hold_round(edit self, waxes: [Int], found: [Candidate], margin: Margin) {
  proved require are_open(@tied, margin) and are_weaker(found, @tied)
  claim @follow_from(old self, found, margin)
  claim @spare_waxes == waxes

  // Most rounds find nothing, and a large tie is slow to go through again.
  @spare_waxes = waxes
  if found.is_empty() { return }

  entrants = @tied + found.filter(offer => not is_taken(offer, @clear))
  winners = clear_winners(entrants, margin)
  proof ties_stay_open(@tied, entrants, winners, margin)
  rest = entrants.filter(offer => not is_taken(offer, winners))
  prove every option in @tied { rest.has(option) }
  prove every option in @tied { is_worth_asking(option, rest, margin) }
  weakest = weakest_fits(rest)
  prove every offer in rest {
    is_worth_asking(offer, weakest, margin) == is_worth_asking(offer, rest, margin)
  }

  @tied = rest.filter(offer => is_worth_asking(offer, weakest, margin))
  prove every waiting in rest {
    waiting.is_near_miss or rest.any(it => waiting.is_rival(it) and not waiting.beats(it, margin))
  }

  proof options_are_open(rest, @tied, margin)
  @clear.extend(winners)
  @runners_up.append(runners_up(found, winners))
  prove every it in found { it.is_near_miss or is_taken(it, @clear) or @tied.has(it) }
  prove every loser in found {
    if is_taken(loser, @clear) and not @clear.has(loser) and not is_taken(loser, old @clear) {
      winners.any(it => it.beats(loser, margin))
    }
  } by {
    prove entrants.has(loser) and is_taken(loser, winners) and not winners.has(loser)
  }
}

fn runners_up(found: [Candidate], winners: [Candidate]) -> List<Pairing> {
  found
    .filter(offer => not offer.pairing.is_joined())
    .filter(offer => winners.any(it => it.pairing.casting == offer.pairing.casting and it != offer))
    .map(offer => offer.pairing)
}

// A near miss is only an option while it holds up a candidate that fits.
fn is_worth_asking(offer: Candidate, others: [Candidate], margin: Margin) -> Bool {
  not offer.is_near_miss
    or others.any(
      other => not other.is_near_miss and other.is_rival(offer) and not other.beats(offer, margin)
    )
}

// A casting is in play until it has a candidate. A wax is too, or for as long as it's in a tie that
// has too few castings to go round, or in which it's only a near miss. For a fresh wax, those that
// were listed before it don't count.
fn Proposals.pieces_in_play(self, pour: Pour) -> (List<Int>, List<Int>) {
  proved require @are_for(pour)
  claim is_ascending(result.0)
  claim @leave_in_play(pour, result.0, result.1)

  var waxes = pour.free_waxes().filter(wax => not @clear.any(it => it.pairing.has_wax(wax)))
  var castings =
    pour.free_castings().filter(casting => not @clear.any(it => it.pairing.casting == casting))
  links = @tied.map(option => option.pairing)
  ties = groups(pour, links)
  prove links.all(it => pour.lists(it))
  prove every link in links { ties.any(tie => tie.castings.has(link.casting)) }
  for next, tie in ties {
    invariant is_ascending(waxes)
    invariant every casting in castings {
      pour.has_free_casting(casting) and not @clear.any(it => it.pairing.casting == casting)
    }

    invariant every wax in 0..pour.waxes.size {
      if pour.is_wax_free(wax) and not @hold_wax(wax) { waxes.has(wax) }
    }

    invariant every casting in 0..pour.castings.size {
      if pour.is_casting_free(casting) and not @offer_casting(casting) { castings.has(casting) }
    }

    invariant every done in ties[..next] {
      done.waxes.is_empty() or castings.all(it => not done.castings.has(it))
    }

    proof each_piece_is_linked(tie, links)
    if not tie.waxes.is_empty() { castings.retain(casting => not tie.castings.has(casting)) }
    if tie.castings.size >= tie.waxes.size {
      waxes.retain(
        wax => not (tie.waxes.has(wax)
          and @tie_fits(wax)
          and tie.castings.count(it => not pour.was_listed_before(it, wax)) >= tie.waxes.size)
      )
    }
  }

  prove every link in links { not castings.has(link.casting) } by {
    prove ties.any(tie => tie.castings.has(link.casting) and tie.waxes.has(link.wax))
  }

  prove every option in @tied { not castings.has(option.pairing.casting) }

  (waxes, castings)
}

fn Proposals.tie_fits(self, wax: Int) -> Bool {
  @tied.any(it => not it.is_near_miss and it.pairing.has_wax(wax))
}

spec fn Proposals.hold_wax(self, wax: Int) -> Bool {
  @clear.any(it => it.pairing.has_wax(wax)) or @tie_fits(wax)
}

spec fn Proposals.leave_in_play(self, pour: Pour, waxes: [Int], castings: [Int]) -> Bool {
  waxes.all(wax => pour.has_free_wax(wax))
    and castings.all(casting => pour.has_free_casting(casting) and not @offer_casting(casting))
    and (every wax in 0..pour.waxes.size {
      if pour.is_wax_free(wax) and not @hold_wax(wax) { waxes.has(wax) }
    })
    and every casting in 0..pour.castings.size {
      if pour.is_casting_free(casting) and not @offer_casting(casting) { castings.has(casting) }
    }
}
