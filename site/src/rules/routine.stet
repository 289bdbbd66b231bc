// The first button, which confirms the proposals that are safe to confirm all at once. It goes by
// three multiples: the one that's showing, the majority's, which most of the marked pairs agree on,
// and the one that it would teach, which shows afterward.
import ./evidence { looks_joined }
import ./gauge {
  Gauge, Multiple, Settings, greater_is_lighter, learn, majority_gauge, most_lie_between,
}
import ./pour { Pairing, Pour }
import ./proposals { Proposals }

part proofs/routine

// Each has its wax's whole mark, and fits the multiple that's showing. A loose first guess could
// pass a short pour, and a large one would pull the multiple to itself. So the weight also has to
// fit the majority's multiple, and the one afterward.
pub fn routine_pairings(pour: Pour, settings: Settings, proposals: Proposals) -> List<Pairing> {
  // It never settles a tie.
  claim every pairing in result { proposals.clear.any(offer => offer.pairing == pairing) }
  claim every pairing in result {
    every option in proposals.tied { not pairing.shares_piece(option.pairing) }
  }

  // It never takes a casting with two marks for one section.
  claim every pairing in result { not looks_joined(pour, pairing.casting) }

  // No casting that it passes is light or heavy, either now or once they've all been confirmed.
  claim every pairing in result { is_marked_and_fits_now(pairing, pour, settings) }
  claim all_fit_afterward(result, pour, settings)

  // Wherever most of the marked pairs' own multiples lie, nothing that it passes is light or heavy
  // by them.
  spec marked = marked_pairs(pour, proposals)
  claim every low: Multiple {
    every high: Multiple {
      if most_lie_between(pour, marked, low.units, high.units) {
        every pairing in result { fits_between(pour, pairing, low, high, settings) }
      }
    }
  }

  // It passes none unless there's a majority. It then holds none back unless one would stop
  // fitting, and keeps those that are nearest to the majority's multiple.
  claim if majority_gauge(pour, marked, settings) is some(majority) {
    spec all_fitting = proposals.clear
      .map(offer => offer.pairing)
      .filter(it => is_marked_and_fits_now(it, pour, settings) and majority.fit(pour, it) == :fits)
    are_nearest_of(result, all_fitting, pour, majority, settings)
  } else {
    result.is_empty()
  }

  majority = majority_gauge(pour, marked_pairs(pour, proposals), settings) else return []
  fitting = fitting_proposals(pour, settings, proposals, majority)
  proof majority_bounds_them(pour, fitting, majority, settings)
  nearest_that_fit(pour, fitting, majority, settings)
}

// The marked proposals that fit both the multiple that's showing and the majority's.
fn fitting_proposals(
  pour: Pour,
  settings: Settings,
  proposals: Proposals,
  majority: Gauge,
) -> List<Pairing> {
  claim result == proposals.clear
    .map(offer => offer.pairing)
    .filter(it => is_marked_and_fits_now(it, pour, settings) and majority.fit(pour, it) == :fits)

  showing = learn(pour, settings)
  proposals.clear
    .map(offer => offer.pairing)
    .filter(
      it => is_marked_pair(pour, it)
        and showing.fit(pour, it) == :fits
        and majority.fit(pour, it) == :fits
    )
}

// Leaves out the furthest from the majority's multiple, until the rest fit the one that they'd
// teach.
fn nearest_that_fit(
  pour: Pour,
  pairings: [Pairing],
  majority: Gauge,
  settings: Settings,
) -> List<Pairing> {
  claim result.all(it => pairings.has(it)) and all_fit_afterward(result, pour, settings)
  claim are_nearest_of(result, pairings, pour, majority, settings)

  var kept: List<Pairing> = pairings
  loop {
    decreases kept.size
    invariant are_nearest_of(kept, pairings, pour, majority, settings)

    afterward = learn(pour.with_sound_matches(kept), settings)
    if kept.all(pairing => afterward.fit(pour, pairing) == :fits) { return kept }
    furthest = kept.map(it => majority.deviation(pour, it).abs()).max() else return kept
    kept.retain(it => majority.deviation(pour, it).abs() < furthest)
  }
}

// The single sections with a whole mark that are proposed, or that she has confirmed as sound.
fn marked_pairs(pour: Pour, proposals: Proposals) -> List<Pairing> {
  sound = pour.matches.filter(made => made.verdict == :sound).map(made => made.pairing)
  (sound + proposals.clear.map(offer => offer.pairing)).filter(it => is_marked_pair(pour, it))
}

fn is_marked_pair(pour: Pour, pairing: Pairing) -> Bool {
  claim result
    == (pairing.second is none
      and not looks_joined(pour, pairing.casting)
      and pour.evidence(pairing) == :whole_mark)

  not pairing.is_joined()
    and pour.sections_on(pairing.casting) == :one
    and pour.evidence(pairing) == :whole_mark
}

// The tolerance isn't doubled, since these multiples are no guess.
spec fn fits_between(
  pour: Pour,
  pairing: Pairing,
  low: Multiple,
  high: Multiple,
  settings: Settings,
) -> Bool {
  tolerance = 10 * settings.tolerance
  Gauge { multiple: low, tolerance }.off_by(pour, pairing) >= -tolerance
    and Gauge { multiple: high, tolerance }.off_by(pour, pairing) <= tolerance
}

spec fn is_marked_and_fits_now(pairing: Pairing, pour: Pour, settings: Settings) -> Bool {
  pairing.second is none
    and not looks_joined(pour, pairing.casting)
    and pour.evidence(pairing) == :whole_mark
    and learn(pour, settings).fit(pour, pairing) == :fits
}

spec fn all_fit_afterward(pairings: [Pairing], pour: Pour, settings: Settings) -> Bool {
  require pairings.size <= Size.max_items()

  afterward = learn(pour.with_sound_matches(pairings), settings)
  every pairing in pairings { afterward.fit(pour, pairing) == :fits }
}

spec fn are_nearest_of(
  kept: [Pairing],
  all: [Pairing],
  pour: Pour,
  majority: Gauge,
  settings: Settings,
) -> Bool {
  require all.size <= Size.max_items()

  (kept == all or not all_fit_afterward(all, pour, settings)) and every held in all {
    kept.has(held)
      or kept.all(it => majority.off_by(pour, it).abs() < majority.off_by(pour, held).abs())
  }
}
