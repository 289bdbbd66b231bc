// The proposals that are safe to confirm all at once.
import ./evidence { looks_joined }
import ./gauge { Gauge, Multiple, Settings, learn, own_ratio }
import ./marks { says_joined }
import ./pour { Match, Pairing, Pour }
import ./proposals { Proposals }

// Those are the castings whose whole mark and weight both agree with one wax. The weight has to
// agree by the multiple that they would teach too, or a loose first guess could pass a short pour.
pub fn routine_pairings(pour: Pour, settings: Settings, proposals: Proposals) -> List<Pairing> {
  // It never settles a tie.
  claim every pairing in result { proposals.clear.any(offer => offer.pairing == pairing) }
  claim every pairing in result {
    every option in proposals.tied { not pairing.shares_piece(option.pairing) }
  }

  // It never takes a casting with two marks for one section.
  claim every pairing in result { not looks_joined(pour, pairing.casting) }

  // No casting that it passes is light or heavy, either now or once they've all been confirmed.
  claim every pairing in result { agrees(pairing, pour, settings) }
  claim all_fit_afterward(result, pour, settings)

  // Wherever most of the marked pairs' own multiples lie, nothing that it passes is light or heavy
  // by them.
  spec marked = marked_pairs(pour, proposals)
  claim every low: Multiple {
    every high: Multiple {
      if 2 * marked.count(it => low.units <= own_ratio(pour, it) <= high.units) > marked.size {
        every pairing in result {
          settled_at(low, settings).fit(pour, pairing) != :light
            and settled_at(high, settings).fit(pour, pairing) != :heavy
        }
      }
    }
  }

  // It holds none back unless one of them would stop fitting.
  spec all_agreeing =
    proposals.clear.map(offer => offer.pairing).filter(it => agrees(it, pour, settings))
  claim if all_fit_afterward(all_agreeing, pour, settings) { result == all_agreeing }

  now = learn(pour, settings)
  var routine = proposals.clear
    .map(offer => offer.pairing)
    .filter(it => is_marked_pair(pour, it) and now.fit(pour, it) == :fits)

  // Leaving one out changes what the rest teach, so they're tried again.
  loop {
    decreases routine.size

    afterward = learn(with_sound_matches(pour, routine), settings)
    fitting = routine.filter(pairing => afterward.fit(pour, pairing) == :fits)
    if fitting.size == routine.size { return routine }
    routine = fitting
  }
}

// The single sections with a whole mark that are proposed, or that she has confirmed as sound.
fn marked_pairs(pour: Pour, proposals: Proposals) -> List<Pairing> {
  sound = pour.matches.filter(made => made.verdict == :sound).map(made => made.pairing)
  (sound + proposals.clear.map(offer => offer.pairing)).filter(it => is_marked_pair(pour, it))
}

fn is_marked_pair(pour: Pour, pairing: Pairing) -> Bool {
  not pairing.is_joined()
    and not says_joined(pour.castings[pairing.casting].mark)
    and pour.evidence(pairing) == :whole_mark
}

// The tolerance isn't doubled, since this multiple is no guess.
fn settled_at(multiple: Multiple, settings: Settings) -> Gauge {
  Gauge { multiple, tolerance: 10 * settings.tolerance }
}

spec fn agrees(pairing: Pairing, pour: Pour, settings: Settings) -> Bool {
  pairing.second is none
    and not looks_joined(pour, pairing.casting)
    and pour.evidence(pairing) == :whole_mark
    and learn(pour, settings).fit(pour, pairing) == :fits
}

spec fn all_fit_afterward(pairings: [Pairing], pour: Pour, settings: Settings) -> Bool {
  require pairings.size <= Size.max_items()

  afterward = learn(with_sound_matches(pour, pairings), settings)
  every pairing in pairings { afterward.fit(pour, pairing) == :fits }
}

pub fn with_sound_matches(pour: Pour, pairings: [Pairing]) -> Pour {
  claim result.waxes == pour.waxes and result.castings == pour.castings
  claim every made in pour.matches { result.matches.has(made) }
  claim every made in result.matches {
    pour.matches.has(made) or (pairings.has(made.pairing) and made.verdict == :sound)
  }

  // If they're free and share no piece, it adds each of them, and nothing else.
  claim if can_confirm_all(pour, pairings) {
    result.matches == pour.matches + pairings.map(pairing => Match { pairing, verdict: :sound })
  }

  var after = copy pour
  for pairing in pairings { after.confirm(pairing, :sound) }
  after
}

spec fn can_confirm_all(pour: Pour, pairings: [Pairing]) -> Bool {
  every later, pairing in pairings {
    pour.can_confirm(pairing)
      and every earlier in 0..later { not pairings[earlier].shares_piece(pairing) }
  }
}
