// The proposals that are safe to confirm all at once.
import ./evidence { looks_joined }
import ./gauge {
  Gauge, Multiple, Settings, agreed_gauge, greater_is_lighter, learn, most_lie_between,
}
import ./pour { Match, Pairing, Pour }
import ./proposals { Proposals }

// Those are the castings whose whole mark and weight both agree with one wax. A loose first guess
// could pass a short pour, and a large one would pull the multiple to itself. So the weight also
// has to fit what most of the marked pairs agree on, and the multiple that the press would teach.
pub fn routine_pairings(pour: Pour, settings: Settings, proposals: Proposals) -> List<Pairing> {
  // It never settles a tie.
  claim every pairing in result { proposals.clear.any(offer => offer.pairing == pairing) }
  claim every pairing in result {
    every option in proposals.tied { not pairing.shares_piece(option.pairing) }
  }

  // It never takes a casting with two marks for one section.
  claim every pairing in result { not looks_joined(pour, pairing.casting) }

  // No casting that it passes is light or heavy, either now or once they've all been confirmed.
  claim every pairing in result { agrees(pairing, pour, settings) }
  claim all_fit_afterward(result, pour, settings)

  // Wherever most of the marked pairs' own multiples lie, nothing that it passes is light or heavy
  // by them.
  spec marked = marked_pairs(pour, proposals)
  claim every low: Multiple {
    every high: Multiple {
      if most_lie_between(pour, marked, low.units, high.units) {
        every pairing in result { fits_between(pour, pairing, low, high, settings) }
      }
    }
  }

  // It passes none unless they agree. It then holds none back unless one would stop fitting, and
  // keeps those that are nearest to what they agree on.
  claim if agreed_gauge(pour, marked, settings) is some(most) {
    spec all_agreeing = proposals.clear
      .map(offer => offer.pairing)
      .filter(it => agrees(it, pour, settings) and most.fit(pour, it) == :fits)
    are_nearest_of(result, all_agreeing, pour, most, settings)
  } else {
    result.is_empty()
  }

  now = learn(pour, settings)
  agreed = agreed_gauge(pour, marked_pairs(pour, proposals), settings) else return []
  fitting = proposals.clear
    .map(offer => offer.pairing)
    .filter(
      it => is_marked_pair(pour, it)
        and now.fit(pour, it) == :fits
        and agreed.fit(pour, it) == :fits
    )

  prove fitting == proposals.clear
    .map(offer => offer.pairing)
    .filter(it => agrees(it, pour, settings) and agreed.fit(pour, it) == :fits)
  prove every low: Multiple {
    every high: Multiple {
      every pairing in fitting {
        if low <= agreed.multiple <= high { fits_between(pour, pairing, low, high, settings) }
      }
    }
  } by {
    greater_is_lighter(pour, pairing, Gauge { multiple: low, tolerance: agreed.tolerance }, agreed)
    greater_is_lighter(pour, pairing, agreed, Gauge { multiple: high, tolerance: agreed.tolerance })
  }

  nearest_that_fit(pour, fitting, agreed, settings)
}

// Leaves out the furthest from the agreed multiple, until the rest fit the one that they'd teach.
fn nearest_that_fit(
  pour: Pour,
  pairings: [Pairing],
  agreed: Gauge,
  settings: Settings,
) -> List<Pairing> {
  claim result.all(it => pairings.has(it)) and all_fit_afterward(result, pour, settings)
  claim are_nearest_of(result, pairings, pour, agreed, settings)

  var kept: List<Pairing> = pairings
  loop {
    decreases kept.size
    invariant are_nearest_of(kept, pairings, pour, agreed, settings)

    afterward = learn(with_sound_matches(pour, kept), settings)
    if kept.all(pairing => afterward.fit(pour, pairing) == :fits) { return kept }
    furthest = kept.map(it => agreed.deviation(pour, it).abs()).max() else return kept
    kept.retain(it => agreed.deviation(pour, it).abs() < furthest)
  }
}

spec fn are_nearest_of(
  kept: [Pairing],
  all: [Pairing],
  pour: Pour,
  agreed: Gauge,
  settings: Settings,
) -> Bool {
  require all.size <= Size.max_items()

  (kept == all or not all_fit_afterward(all, pour, settings)) and every held in all {
    kept.has(held)
      or kept.all(it => agreed.off_by(pour, it).abs() < agreed.off_by(pour, held).abs())
  }
}

// The single sections with a whole mark that are proposed, or that she has confirmed as sound.
fn marked_pairs(pour: Pour, proposals: Proposals) -> List<Pairing> {
  sound = pour.matches.filter(made => made.verdict == :sound).map(made => made.pairing)
  (sound + proposals.clear.map(offer => offer.pairing)).filter(it => is_marked_pair(pour, it))
}

fn is_marked_pair(pour: Pour, pairing: Pairing) -> Bool {
  claim result
    == (pairing.second is none
      and not looks_joined(pour, pairing.casting)
      and pour.evidence(pairing) == :whole_mark)

  not pairing.is_joined()
    and pour.sections_on(pairing.casting) == :one
    and pour.evidence(pairing) == :whole_mark
}

// The tolerance isn't doubled, since these multiples are no guess.
spec fn fits_between(
  pour: Pour,
  pairing: Pairing,
  low: Multiple,
  high: Multiple,
  settings: Settings,
) -> Bool {
  tolerance = 10 * settings.tolerance
  Gauge { multiple: low, tolerance }.off_by(pour, pairing) >= -tolerance
    and Gauge { multiple: high, tolerance }.off_by(pour, pairing) <= tolerance
}

spec fn agrees(pairing: Pairing, pour: Pour, settings: Settings) -> Bool {
  pairing.second is none
    and not looks_joined(pour, pairing.casting)
    and pour.evidence(pairing) == :whole_mark
    and learn(pour, settings).fit(pour, pairing) == :fits
}

spec fn all_fit_afterward(pairings: [Pairing], pour: Pour, settings: Settings) -> Bool {
  require pairings.size <= Size.max_items()

  afterward = learn(with_sound_matches(pour, pairings), settings)
  every pairing in pairings { afterward.fit(pour, pairing) == :fits }
}

pub fn with_sound_matches(pour: Pour, pairings: [Pairing]) -> Pour {
  claim result.waxes == pour.waxes and result.castings == pour.castings
  claim every made in pour.matches { result.matches.has(made) }
  claim every made in result.matches {
    pour.matches.has(made) or (pairings.has(made.pairing) and made.verdict == :sound)
  }

  // If they're free and share no piece, it adds each of them, and nothing else.
  claim if can_confirm_all(pour, pairings) {
    result.matches == pour.matches + pairings.map(pairing => Match { pairing, verdict: :sound })
  }

  var after = copy pour
  for pairing in pairings { after.confirm(pairing, :sound) }
  after
}

spec fn can_confirm_all(pour: Pour, pairings: [Pairing]) -> Bool {
  every later, pairing in pairings {
    pour.can_confirm(pairing)
      and every earlier in 0..later { not pairings[earlier].shares_piece(pairing) }
  }
}
