// The second button, which confirms the close castings. They have no whole mark, but are so near
// one wax's prediction that she can confirm them all at once.
import ./evidence { looks_joined, marks_agree, marks_on, predates }
import ./gauge { Gauge, pairs_to_settle }
import ./pour { Match, Pairing, Pour }
import ./proposals { Proposals }

// Like each deviation, this is in tenths of a percent.
const max_close_deviation = 20

// Only a proposal can be close. A tie waits for her, even if just one of its options is within 2%.
pub fn close_pairings(pour: Pour, gauge: Gauge, proposals: Proposals) -> List<Pairing> {
  // Once three pairs have taught the multiple, it has each proposal that's close, and nothing else.
  claim every pairing: Pairing {
    result.has(pairing)
      == (gauge.readings.count(it => it.is_counted) >= 3
        and is_close(pour, gauge, proposals, pairing))
  }

  // A press adds one sound match for each, after her earlier ones.
  claim if proposals.are_for(pour) {
    pour.with_sound_matches(result).matches
      == pour.matches + result.map(pairing => Match { pairing, verdict: :sound })
  }

  // It never settles a tie, and never passes a casting that's light or heavy.
  claim every pairing in result {
    every option in proposals.tied { not pairing.shares_piece(option.pairing) }
  }

  claim every pairing in result { gauge.fit(pour, pairing) == :fits }

  // No wax is left to be made again while a casting that it confirms could as well be that one.
  claim if proposals.keep_spare(pour) {
    every pairing in result {
      every wax in 0..pour.waxes.size {
        proposals.offer_wax(wax) or not could_be(pour, gauge, pairing.casting, wax)
      }
    }
  }

  if gauge.pairs_counted() < pairs_to_settle { return [] }

  free = pour.free_waxes()
  proposals.clear
    .map(offer => offer.pairing)
    .filter(
      it => is_within_reach(pour, gauge, it)
        and not free.any(wax => could_be_instead(pour, gauge, proposals, Pairing { ..it, wax }))
    )
}

spec fn is_close(pour: Pour, gauge: Gauge, proposals: Proposals, pairing: Pairing) -> Bool {
  casting = pairing.casting
  proposals.clear.any(it => it.pairing == pairing)
    and pairing.second is none
    and not looks_joined(pour, casting)
    and marks_on(pour, casting).all(mark => not mark.is_whole())
    and marks_agree(pour, marks_on(pour, casting), pairing)
    and -20 <= gauge.off_by(pour, pairing) <= 20
    and every wax in 0..pour.waxes.size {
      if could_be(pour, gauge, casting, wax) {
        proposals.clear.any(it => it.pairing.has_wax(wax))
          or not (proposals.spare_waxes.has(wax)
            or proposals.runners_up.has(Pairing { casting, wax }))
      }
    }
}

// The wax is free and within 2%, and no mark, ruling or recast tells against it.
spec fn could_be(pour: Pour, gauge: Gauge, casting: Int, wax: Int) -> Bool {
  pairing = Pairing { casting, wax }
  pour.is_wax_free(wax)
    and -20 <= gauge.off_by(pour, pairing) <= 20
    and marks_agree(pour, marks_on(pour, casting), pairing)
    and not pour.ruled_out.has(pairing)
    and not predates(pour, casting, wax)
}

// Its weight is within 2% of one section's, and it has no mark or just part of that one's.
fn is_within_reach(pour: Pour, gauge: Gauge, pairing: Pairing) -> Bool {
  spec marks = marks_on(pour, pairing.casting)
  claim result
    == (pairing.second is none
      and -20 <= gauge.off_by(pour, pairing) <= 20
      and not looks_joined(pour, pairing.casting)
      and marks.all(mark => not mark.is_whole())
      and marks_agree(pour, marks, pairing))

  not pairing.is_joined()
    and gauge.deviation(pour, pairing).abs() <= max_close_deviation
    and pour.sections_on(pairing.casting) == :one
    and pour.evidence(pairing) is :no_mark | :part_mark
}

// Whether a proposed casting could be this free wax instead.
fn could_be_instead(pour: Pour, gauge: Gauge, proposals: Proposals, other: Pairing) -> Bool {
  is_within_reach(pour, gauge, other)
    and not proposals.clear.any(it => it.pairing.has_wax(other.wax))
    and not pour.ruled_out.has(other)
    and not pour.was_listed_before(other.casting, other.wax)
    and proposals.could_fall_back_on(other)
}
