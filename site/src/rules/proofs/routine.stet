// What fits the majority's multiple isn't light by a smaller one, or heavy by a greater.
part of routine

proof fn majority_bounds_them(pour: Pour, fitting: [Pairing], majority: Gauge, settings: Settings) {
  require majority.tolerance == 10 * settings.tolerance
  require fitting.all(it => majority.off_by(pour, it).abs() <= majority.tolerance)
  claim every low: Multiple {
    every high: Multiple {
      every pairing in fitting {
        if low <= majority.multiple <= high { fits_between(pour, pairing, low, high, settings) }
      }
    }
  } by {
    greater_is_lighter(
      pour,
      pairing,
      Gauge { multiple: low, tolerance: majority.tolerance },
      majority,
    )
    greater_is_lighter(pour, pairing, majority, Gauge {
      multiple: high,
      tolerance: majority.tolerance,
    })
  }
}
