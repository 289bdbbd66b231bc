// Weights that are alike can't be told apart by any multiple, even after rounding.
part of twins

spec fn cannot_tell(pour: Pour, gauge: Gauge, pairing: Pairing, image: Pairing) -> Bool {
  (one, other, margin) =
    (gauge.off_by(pour, pairing), gauge.off_by(pour, image), gauge.tolerance * 3 / 5)
  (one > gauge.tolerance + 80 or (one - other).abs() < margin)
    and (strain(one) - strain(other)).abs() < margin
}

proof fn alike_waxes_tie(pour: Pour, gauge: Gauge, pairing: Pairing, image: Pairing) {
  require pairing.casting == image.casting
  require min(wax_in(pour, pairing), wax_in(pour, image)) >= 1000
  require weigh_alike(wax_in(pour, pairing), wax_in(pour, image), gauge.tolerance)
  claim cannot_tell(pour, gauge, pairing, image)

  (one, other, multiple) = (wax_in(pour, pairing), wax_in(pour, image), gauge.multiple.units)
  predictions_are_alike(min(one, other), max(one, other), multiple, gauge.tolerance)
  alike_divisors(
    1000 * bronze_in(pour, pairing),
    one * multiple / 100,
    other * multiple / 100,
    gauge.tolerance,
  )
  small_gap_is_under_margin(
    1000 + gauge.off_by(pour, pairing),
    1000 + gauge.off_by(pour, image),
    gauge.tolerance,
  )
}

proof fn alike_bronzes_tie(pour: Pour, gauge: Gauge, pairing: Pairing, image: Pairing) {
  require wax_in(pour, pairing) == wax_in(pour, image)
  require weigh_alike(bronze_in(pour, pairing), bronze_in(pour, image), gauge.tolerance)
  claim cannot_tell(pour, gauge, pairing, image)

  predicted = wax_in(pour, pairing) * gauge.multiple.units / 100
  alike_amounts(
    1000 * bronze_in(pour, pairing),
    1000 * bronze_in(pour, image),
    predicted,
    gauge.tolerance,
  )
  small_gap_is_under_margin(
    1000 + gauge.off_by(pour, pairing),
    1000 + gauge.off_by(pour, image),
    gauge.tolerance,
  )
}

proof fn predictions_are_alike(less: Int, more: Int, multiple: Int, tolerance: Tolerance) {
  require 1000 <= less <= more and multiple >= 100 and weigh_alike(less, more, tolerance)
  claim 1000 <= less * multiple / 100 <= more * multiple / 100
  claim weigh_alike(less * multiple / 100, more * multiple / 100, tolerance + 3)

  prove 2500 * (more - less) * multiple <= less * tolerance * multiple
}

proof fn alike_divisors(amount: Int, one: Int, other: Int, tolerance: Tolerance) {
  require amount >= 0 and one > 0 and other > 0 and weigh_alike(one, other, tolerance + 3)

  spec ratio = nearest(amount, one)
  spec gap = (ratio - nearest(amount, other)).abs()
  claim is_small_gap(gap, ratio, tolerance)

  gap_is_small(gap, ratio, (one - other).abs(), other, tolerance)
}

proof fn alike_amounts(one: Int, other: Int, by: Int, tolerance: Tolerance) {
  require one > 0 and other > 0 and by > 0 and weigh_alike(one, other, tolerance)

  spec ratio = nearest(one, by)
  spec gap = (ratio - nearest(other, by)).abs()
  claim is_small_gap(gap, ratio, tolerance)

  apart = (one - other).abs()
  if gap > 0 {
    prove (2 * gap - 2) * by * (2 * ratio + 1) < 2 * apart * (2 * ratio + 1)
    gap_is_small(gap, ratio, apart, one, tolerance)
  }
}

// It's two fifths of the tolerance, with room for rounding.
spec fn is_small_gap(gap: Int, ratio: Int, tolerance: Tolerance) -> Bool {
  2500 * (2 * gap - 2) < (2 * ratio + 1) * (tolerance + 3)
}

proof fn gap_is_small(gap: Int, ratio: Int, apart: Int, weight: Int, tolerance: Tolerance) {
  require ratio >= 0 and weight > 0 and 0 <= 2500 * apart <= weight * (tolerance + 3)
  require (2 * gap - 2) * weight < (2 * ratio + 1) * apart
  claim is_small_gap(gap, ratio, tolerance)
}

proof fn small_gap_is_under_margin(one: Int, other: Int, tolerance: Tolerance) {
  spec gap = (one - other).abs()
  spec margin = tolerance * 3 / 5

  require one >= 0 and other >= 0 and is_small_gap(gap, one, tolerance)

  claim one > 1080 + tolerance or gap < margin
  claim (strain(one - 1000) - strain(other - 1000)).abs() < margin

  (less, more) = (max(1080, min(one, other)), max(1080, max(one, other)))
  shares_are_alike(less, more, tolerance)
}

proof fn shares_are_alike(less: Int, more: Int, tolerance: Tolerance) {
  require 1080 <= less <= more and 1080 * (more - less) <= tolerance * more
  claim 0 <= 1_080_000 / less - 1_080_000 / more <= tolerance
}
