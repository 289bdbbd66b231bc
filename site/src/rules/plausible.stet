// What the claims mean by a pairing that has to be offered, and by one that has to be proposed.
import ./evidence {
  could_be_among, is_of_one_pour, looks_joined, marks_agree, marks_on, marks_written, predates,
  shows_mark,
}
import ./gauge { Gauge }
import ./pour { Pairing, Pour }

// The weight fits one section or two, or it could be a short pour, or the mark can be read in full.
pub spec fn is_plausible(pour: Pour, gauge: Gauge, pairing: Pairing) -> Bool {
  off_by = gauge.off_by(pour, pairing)
  has_likely_weight = if pairing.is_joined() {
    -gauge.tolerance <= off_by <= gauge.tolerance + 80
  } else {
    -400 - gauge.tolerance <= off_by <= gauge.tolerance
  }

  (is_unobstructed(pour, pairing) and has_likely_weight) or is_named(pour, pairing)
}

// The casting shows the wax's whole mark, whatever it weighs and whatever else is on it. Among
// three marks or more, any that could be the wax's is enough, unless another casting shows that
// whole.
pub spec fn is_named(pour: Pour, pairing: Pairing) -> Bool {
  is_on_gate = marks_written(pour, pairing.casting) > 2
    and could_be_among(pour, marks_on(pour, pairing.casting), pairing)
    and is_unclaimed(pour, pairing.casting, pairing.wax)
  pairing.second is none
    and pour.can_confirm(pairing)
    and is_of_one_pour(pour, pairing)
    and (is_by_mark(pour, pairing) or is_on_gate)
    and not pour.ruled_out.any(it => it.casting == pairing.casting)
}

// It fits, and any rival that's within twice the tolerance lacks the whole mark that it has.
pub spec fn is_favorite(pour: Pour, gauge: Gauge, pairing: Pairing) -> Bool {
  is_unobstructed(pour, pairing)
    and not looks_joined(pour, pairing.casting)
    and is_single_within(pour, gauge, pairing, gauge.tolerance)
    and every rival: Pairing {
      if rival != pairing
          and rival.shares_piece(pairing)
          and pour.can_confirm(rival)
          and is_of_one_pour(pour, rival)
          and is_single_within(pour, gauge, rival, 2 * gauge.tolerance) {
        is_by_mark(pour, pairing) and not is_by_mark(pour, rival)
      }
    }
}

pub spec fn is_single_within(pour: Pour, gauge: Gauge, pairing: Pairing, limit: Int) -> Bool {
  pairing.second is none and gauge.off_by(pour, pairing).abs() <= limit
}

pub spec fn is_by_mark(pour: Pour, pairing: Pairing) -> Bool {
  shows_mark(pour, pairing.casting, pairing.wax)
}

// Its pieces are free and of one pour, no mark tells against it, and she has ruled nothing out for
// its casting.
pub spec fn is_unobstructed(pour: Pour, pairing: Pairing) -> Bool {
  opaque

  pour.can_confirm(pairing)
    and is_of_one_pour(pour, pairing)
    and not pour.ruled_out.any(it => it.casting == pairing.casting)
    and marks_agree(pour, marks_on(pour, pairing.casting), pairing)
    and is_unclaimed(pour, pairing.casting, pairing.wax)
    and if pairing.second is some(second) {
      pairing.wax < second and is_unclaimed(pour, pairing.casting, second)
    }
}

spec fn is_unclaimed(pour: Pour, casting: Int, wax: Int) -> Bool {
  shows_mark(pour, casting, wax) or every other in 0..pour.castings.size {
    not (pour.is_casting_free(other) and shows_mark(pour, other, wax)) or predates(pour, other, wax)
  }
}
