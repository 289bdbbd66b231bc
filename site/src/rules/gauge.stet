// Predicts a bronze's weight from its wax, and learns the multiple from confirmed pairs.
import ./pour { Match, Pairing, Pour }

part proofs/ratios

pub type Hundredths = Decimal(2)
pub type Multiple = Hundredths where 1 <= it <= 30, "Give a multiple from 1 to 30."
pub type Percent = Int where 2 <= it <= 15, "Give a tolerance from 2 to 15."

// Ten times the wax is the foundry's rule of thumb for bronze.
pub data Settings { starting_multiple: Multiple = 10.00, tolerance: Percent = 5 }

// Until this many pairs have taught it, the multiple is a guess and the tolerance is doubled.
pub const pairs_to_settle = 3

// A pair whose ratio is further than this from the others' teaches nothing.
const outlier_percent = 12

// The most that a gate adds to the two sections that it joins, in tenths of a percent.
pub const max_gate = 80

// A confirmed pair's own multiple, in hundredths.
pub data Reading { key casting: Int, ratio: Int, is_counted: Bool }

// The tolerance, like each deviation, is in tenths of a percent. It's a Percent, perhaps doubled.
pub type Tolerance = Int where 20 <= it <= 300

pub data Gauge { multiple: Multiple, tolerance: Tolerance, readings: List<Reading> = [] }

pub type Fit = light | fits | heavy

pub fn Gauge.pairs_counted(self) -> Int { @readings.count(reading => reading.is_counted) }

pub fn Gauge.predict(self, wax_weight: Int) -> Int { wax_weight * @multiple.units / 100 }

// How much more the casting weighs than its wax predicts. It's negative for a light one.
pub fn Gauge.deviation(self, pour: Pour, pairing: Pairing) -> Int {
  claim result == @off_by(pour, pairing)

  predicted = @predict(pour.wax_weight(pairing))
  divide_rounding(pour.castings[pairing.casting].weight * 1000, predicted) - 1000
}

pub fn Gauge.fit(self, pour: Pour, pairing: Pairing) -> Fit {
  // The weight is compared to the nearest tenth of a percent, and a gate may add 8%.
  spec predicted = wax_in(pour, pairing) * @multiple.units / 100
  spec weighed = 1000 * bronze_in(pour, pairing) + predicted / 2
  spec gate = if pairing.second is none { 0 } else { 80 }
  claim (result == :light) == (weighed < (1000 - @tolerance) * predicted)
  claim (result == :heavy) == (weighed >= (1001 + @tolerance + gate) * predicted)

  deviation = @deviation(pour, pairing)
  most = @tolerance + if pairing.is_joined() { max_gate } else { 0 }
  if deviation < -@tolerance { :light } else if deviation > most { :heavy } else { :fits }
}

// The multiple is the total bronze over the total wax, so a gram of error on a small part counts
// for little. Short pours lack metal and joined castings have a gate, so they're left out.
pub fn learn(pour: Pour, settings: Settings) -> Gauge {
  spec median = median_ratio(pour, settings.starting_multiple)
  spec teachers = pour.matches.filter(made => teaches(pour, made, median))
  spec total_bronze = teachers.sum(made => bronze_in(pour, made.pairing))
  spec total_wax = teachers.sum(made => wax_in(pour, made.pairing))
  claim if teachers.is_empty() {
    result.multiple == settings.starting_multiple
  } else {
    // It's right to the nearest hundredth.
    2 * (result.multiple.units * total_wax - 100 * total_bronze).abs() <= total_wax
  }

  claim result.tolerance == settings.tolerance * if teachers.size < 3 { 20 } else { 10 }
  claim result.readings.size == pour.matches.size
  claim every at, made in pour.matches { reads(result.readings[at], pour, made, median) }

  // However wrong some of her matches are, they can't drag it far from the median.
  claim result.multiple == settings.starting_multiple or is_near(result.multiple.units, median)

  middle = median_ratio(pour, settings.starting_multiple)
  var readings = List<Reading>(), bronze = 0, wax = 0, counted = 0
  for next, made in pour.matches {
    spec so_far = pour.matches[..next].filter(it => teaches(pour, it, median))

    invariant counted == so_far.size and wax >= counted
    invariant bronze == so_far.sum(it => bronze_in(pour, it.pairing))
    invariant wax == so_far.sum(it => wax_in(pour, it.pairing))
    invariant if counted == 0 {
      bronze == 0 and wax == 0
    } else {
      is_near(nearest(100 * bronze, wax), median)
    }

    invariant readings.size == next
    invariant every at in 0..next { reads(readings[at], pour, pour.matches[at], median) }

    ratio = ratio_of(pour, made.pairing)
    is_counted = is_whole_pair(made) and is_typical(ratio, middle)
    readings.push(Reading { casting: made.pairing.casting, ratio, is_counted })
    if not is_counted { continue }
    if counted > 0 {
      proof pooling_stays_between(
        100 * bronze,
        wax,
        100 * bronze_in(pour, made.pairing),
        wax_in(pour, made.pairing),
      )
    }

    bronze += pour.castings[made.pairing.casting].weight
    wax += pour.wax_weight(made.pairing)
    counted += 1
  }

  Gauge {
    multiple: if counted == 0 { settings.starting_multiple } else { average(bronze, wax) },
    tolerance: settings.tolerance * if counted < pairs_to_settle { 20 } else { 10 },
    readings,
  }
}

// The multiple that these pairs agree on. It's their median, so each counts once however heavy it
// is, and the starting multiple breaks an even count. It's none unless most of them fit it.
pub fn majority_gauge(pour: Pour, pairs: [Pairing], settings: Settings) -> Gauge? {
  claim if result is some(majority) {
    majority.tolerance == 10 * settings.tolerance
      and 2 * pairs.count(it => majority.off_by(pour, it).abs() <= majority.tolerance) > pairs.size
  }

  claim every low: Int {
    every high: Int {
      if result is some(majority) and most_lie_between(pour, pairs, low, high) {
        low <= majority.multiple.units <= high
      }
    }
  }

  var votes = pairs.map(it => ratio_of(pour, it))
  if votes.size % 2 == 0 { votes.push(settings.starting_multiple.units) }
  middle = middle_of(votes)
  prove every low: Int {
    every high: Int {
      if most_lie_between(pour, pairs, low, high) { low <= middle <= high }
    }
  } by {
    prove 2 * votes.count(it => low <= it <= high) > votes.size
  }

  majority = Gauge { multiple: try as_multiple(middle), tolerance: 10 * settings.tolerance }
  fitting = pairs.count(it => majority.deviation(pour, it).abs() <= majority.tolerance)
  if 2 * fitting > pairs.size { majority } else { none }
}

// More than half of the pairs have a multiple of their own in this range, in hundredths.
pub spec fn most_lie_between(pour: Pour, pairs: [Pairing], low: Int, high: Int) -> Bool {
  2 * pairs.count(it => low <= own_ratio(pour, it) <= high) > pairs.size
}

pub spec fn Gauge.off_by(self, pour: Pour, pairing: Pairing) -> Int {
  opaque

  claim result >= -1000

  nearest(1000 * bronze_in(pour, pairing), wax_in(pour, pairing) * @multiple.units / 100) - 1000
}

pub spec fn bronze_in(pour: Pour, pairing: Pairing) -> Int {
  pour.castings.get(pairing.casting)?.weight else 1
}

pub spec fn wax_in(pour: Pour, pairing: Pairing) -> Int {
  first = pour.waxes.get(pairing.wax)?.weight else 1
  second = pairing.second else return first
  first + (pour.waxes.get(second)?.weight else 1)
}

spec fn own_ratio(pour: Pour, pairing: Pairing) -> Int {
  nearest(100 * bronze_in(pour, pairing), wax_in(pour, pairing))
}

spec fn is_sound_single(made: Match) -> Bool {
  made.verdict == :sound and made.pairing.second is none
}

spec fn is_near(ratio: Int, median: Int) -> Bool {
  100 <= ratio <= 3000 and 88 * median <= 100 * ratio <= 112 * median
}

spec fn teaches(pour: Pour, made: Match, median: Int) -> Bool {
  is_sound_single(made) and is_near(own_ratio(pour, made.pairing), median)
}

spec fn reads(reading: Reading, pour: Pour, made: Match, median: Int) -> Bool {
  reading.casting == made.pairing.casting
    and reading.ratio == own_ratio(pour, made.pairing)
    and reading.is_counted == teaches(pour, made, median)
}

pub spec fn nearest(amount: Int, by: Int) -> Int {
  require amount >= 0 and by > 0
  claim (2 * result - 1) * by <= 2 * amount < (2 * result + 1) * by

  (amount + by / 2) / by
}

fn is_whole_pair(made: Match) -> Bool { made.verdict == :sound and not made.pairing.is_joined() }

fn ratio_of(pour: Pour, pairing: Pairing) -> Int {
  claim result == own_ratio(pour, pairing)

  divide_rounding(pour.castings[pairing.casting].weight * 100, pour.wax_weight(pairing))
}

// The median. The starting multiple has a vote, and another in a tie, so one odd pair can't move
// it.
fn median_ratio(pour: Pour, start: Multiple) -> Int {
  spec pairs =
    pour.matches.filter(made => is_sound_single(made)).map(made => own_ratio(pour, made.pairing))
  claim is_median(
    result,
    pairs + [start.units] + if pairs.size % 2 == 1 { [start.units] } else { [] },
  )

  var votes = pour.matches.filter(is_whole_pair).map(made => ratio_of(pour, made.pairing))
  prove votes == pairs
  votes.push(start.units)
  if votes.size % 2 == 0 { votes.push(start.units) }
  middle_of(votes)
}

spec fn is_median(middle: Int, votes: [Int]) -> Bool {
  2 * votes.count(it => it < middle) < votes.size
    and 2 * votes.count(it => it > middle) < votes.size
}

fn middle_of(votes: [Int]) -> Int {
  proved require votes.size % 2 == 1
  claim is_median(result, votes)

  (ranked, half) = (votes.sorted(), votes.size / 2)
  prove ranked[half..].count(it => it < ranked[half]) == 0
  proof count_join(ranked[..half], ranked[half..], it => it < ranked[half])
  proof count_join(ranked[..half + 1], ranked[half + 1..], it => it > ranked[half])
  ranked[half]
}

fn is_typical(ratio: Int, middle: Int) -> Bool {
  as_multiple(ratio) is not none and (ratio - middle).abs() * 100 <= middle * outlier_percent
}

fn average(bronze: Int, wax: Int) -> Multiple {
  as_multiple(divide_rounding(bronze * 100, wax)) else panic("each counted ratio is a Multiple")
}

fn as_multiple(ratio: Int) -> Multiple? { Multiple.of(Hundredths.units(ratio)) }

fn divide_rounding(amount: Int, by: Int) -> Int { (amount + by / 2) / by }
