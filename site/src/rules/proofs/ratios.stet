// The arithmetic of rounded ratios.
part of gauge

proof fn pooling_stays_between(bronze: Int, wax: Int, more_bronze: Int, more_wax: Int) {
  require bronze >= 0 and wax > 0 and more_bronze >= 0 and more_wax > 0

  spec one = nearest(bronze, wax)
  spec other = nearest(more_bronze, more_wax)
  claim min(one, other) <= nearest(bronze + more_bronze, wax + more_wax) <= max(one, other)
}

// A casting looks no heavier by a greater multiple.
pub proof fn greater_is_lighter(pour: Pour, pairing: Pairing, less: Gauge, more: Gauge) {
  require less.multiple <= more.multiple
  claim more.off_by(pour, pairing) <= less.off_by(pour, pairing)
}
