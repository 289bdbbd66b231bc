// The castings that have no whole mark, but are so near one wax's prediction that she can confirm
// them all at once.
import ./gauge { Gauge, pairs_to_settle }
import ./marks { says_joined }
import ./pour { Pairing, Pour }
import ./proposals { Proposals }

// Like each deviation, this is in tenths of a percent.
const max_close_deviation = 20

// Only a proposal can be close. A tie waits for her, even if just one of its options is within 2%.
pub fn close_pairings(pour: Pour, gauge: Gauge, proposals: Proposals) -> List<Pairing> {
  if gauge.pairs_counted() < pairs_to_settle { return [] }

  free = pour.free_waxes()
  proposals.clear
    .map(offer => offer.pairing)
    .filter(
      it => is_within_reach(pour, gauge, it)
        and not free.any(wax => is_rival(pour, gauge, proposals, Pairing {
          casting: it.casting,
          wax,
        }))
    )
}

// Its weight is within 2% of one section's, and it has no mark or just part of that one's.
fn is_within_reach(pour: Pour, gauge: Gauge, pairing: Pairing) -> Bool {
  not pairing.is_joined()
    and gauge.deviation(pour, pairing).abs() <= max_close_deviation
    and not says_joined(pour.castings[pairing.casting].mark)
    and pour.evidence(pairing) is :no_mark | :part_mark
}

// Whether a proposed casting could be this free wax instead. The page would offer it one that it
// was tried with, or one that's spare. Any other is kept for a tie.
fn is_rival(pour: Pour, gauge: Gauge, proposals: Proposals, rival: Pairing) -> Bool {
  is_within_reach(pour, gauge, rival)
    and not proposals.clear.any(it => it.pairing.has_wax(rival.wax))
    and not pour.ruled_out.has(rival)
    and not pour.was_listed_before(rival.casting, rival.wax)
    and (proposals.spare_waxes.has(rival.wax) or proposals.runners_up.has(rival))
}
