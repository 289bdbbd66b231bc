// What one round does to the proposals. The other lemmas about them start from here.
part of proposals

spec fn are_weaker(found: [Candidate], tied: [Candidate]) -> Bool {
  tied.all(option => found.all(it => option.doubt < it.doubt))
}

spec fn Proposals.are_after(self, rounds: Int, pour: Pour, gauge: Gauge) -> Bool {
  @are_for(pour)
    and are_open(@tied, gauge.tolerance * 3 / 5)
    and @tied.all(it => it.doubt < 1000 * rounds)
}

spec fn Proposals.follow_from(self, before: Proposals, found: [Candidate], margin: Margin) -> Bool {
  before.clear.all(it => @clear.has(it))
    and before.tied.all(it => @tied.has(it))
    and @clear.all(
      it => before.clear.has(it)
        or (found.has(it) and not it.is_near_miss and not is_taken(it, before.clear))
    )
    and @tied.all(it => before.tied.has(it) or found.has(it))
    and are_open(@tied, margin)
    and found.all(it => it.is_near_miss or is_taken(it, @clear) or @tied.has(it))
    and found.all(
      it => is_taken(it, @clear) or @tied.has(it) or not is_worth_asking(it, @tied, margin)
    )
    and every loser in found {
      if is_taken(loser, @clear) and not @clear.has(loser) and not is_taken(loser, before.clear) {
        @clear.any(
          it => it.pairing.shares_piece(loser.pairing) and it.doubt + margin <= loser.doubt
        )
      }
    }
}

spec fn is_round(turn: Turn, before: Proposals, found: [Candidate], after: Proposals) -> Bool {
  before.leave_in_play(turn.pour, turn.waxes, turn.castings)
    and turn.yields(found)
    and after.follow_from(before, found, turn.gauge.tolerance * 3 / 5)
}

proof fn all_can_enter(turn: Turn, before: Proposals, found: [Candidate]) {
  require before.are_after(Int(turn.round), turn.pour, turn.gauge)
  require before.leave_in_play(turn.pour, turn.waxes, turn.castings) and turn.yields(found)
  claim found.all(it => turn.pour.can_confirm(it.pairing))
  claim are_weaker(found, before.tied)
}

proof fn round_keeps_order(turn: Turn, before: Proposals, found: [Candidate], after: Proposals) {
  require is_round(turn, before, found, after)
  require before.are_after(Int(turn.round), turn.pour, turn.gauge)
  claim after.are_after(Int(turn.round) + 1, turn.pour, turn.gauge)

  all_can_enter(turn, before, found)
}

// If each winner of some kind needs a better one of that kind, there are none.
proof fn none_is_best(winners: [Candidate], is_of_kind: fn(Candidate) -> Bool, limit: Int) {
  require every winner in winners {
    if is_of_kind(winner) {
      winners.any(it => is_of_kind(it) and it.doubt < winner.doubt)
    }
  }

  claim every winner in winners { winner.doubt > limit or not is_of_kind(winner) }

  if limit >= 0 { none_is_best(winners, is_of_kind, limit - 1) }
}

// Only a stronger candidate could settle an earlier round's tie, and later rounds have none.
proof fn ties_stay_open(
  tied: [Candidate],
  entrants: [Candidate],
  winners: [Candidate],
  margin: Margin,
) {
  require are_open(tied, margin) and winners.all(it => not it.is_near_miss)
  require tied.all(
    option => entrants.has(option) and winners.all(it => tied.has(it) or option.doubt < it.doubt)
  )
  require every winner in winners {
    every loser in entrants {
      if winner.is_rival(loser) { winners.any(other => other.beats(loser, margin)) }
    }
  }

  claim tied.all(option => not is_taken(option, winners))

  prove every winner in winners { not tied.has(winner) } by {
    none_is_best(winners, it => tied.has(it), winner.doubt)
  }
}

proof fn options_are_open(rest: [Candidate], tied: [Candidate], margin: Margin) {
  require every waiting in rest {
    waiting.is_near_miss or rest.any(it => waiting.is_rival(it) and not waiting.beats(it, margin))
  }

  require tied.all(it => rest.has(it))
    and rest.all(it => tied.has(it) == is_worth_asking(it, rest, margin))
  claim are_open(tied, margin)
}
