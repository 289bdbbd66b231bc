// The proposals that are safe to confirm all at once.
import ./gauge { Settings, learn }
import ./pour { Pairing, Pour }
import ./proposals { Proposals }

// Those are the castings whose whole mark and weight both agree with one wax. The weight has to
// agree by the multiple that they would teach too, or a loose first guess could pass a short pour.
pub fn routine_pairings(pour: Pour, settings: Settings, proposals: Proposals) -> List<Pairing> {
  now = learn(pour, settings)
  agreeing = proposals.clear
    .map(offer => offer.pairing)
    .filter(
      it => not it.is_joined() and pour.evidence(it) == :whole_mark and now.fit(pour, it) == :fits
    )

  var trial = copy pour
  for pairing in agreeing { trial.confirm(pairing, :sound) }
  afterward = learn(trial, settings)
  agreeing.filter(pairing => afterward.fit(pour, pairing) == :fits)
}
