// Predicts a bronze's weight from its wax, and learns the multiple from confirmed pairs.
import ./pour { Match, Pairing, Pour }

pub type Hundredths = Decimal(2)
pub type Multiple = Hundredths where 1 <= it <= 30, "Give a multiple from 1 to 30."
pub type Percent = Int where 2 <= it <= 15, "Give a tolerance from 2 to 15."

// Ten times the wax is the foundry's rule of thumb for bronze.
pub data Settings { starting_multiple: Multiple = 10.00, tolerance: Percent = 5 }

// Until this many pairs have taught it, the multiple is a guess and the tolerance is doubled.
pub const pairs_to_settle = 3

// A pair whose ratio is further than this from the others' teaches nothing.
const outlier_percent = 12

// The most that a gate adds to the two sections that it joins, in tenths of a percent.
pub const max_gate = 80

// A confirmed pair's own multiple, in hundredths.
pub data Reading { key casting: Int, ratio: Int, is_counted: Bool }

// The tolerance, like each deviation, is in tenths of a percent.
pub data Gauge { multiple: Multiple, tolerance: Int, readings: List<Reading> = [] }

pub type Fit = light | fits | heavy

pub fn Gauge.pairs_counted(self) -> Int { @readings.count(reading => reading.is_counted) }

pub fn Gauge.predict(self, wax_weight: Int) -> Int { wax_weight * @multiple.units / 100 }

// How much more the casting weighs than its wax predicts. It's negative for a light one.
pub fn Gauge.deviation(self, pour: Pour, pairing: Pairing) -> Int {
  predicted = @predict(pour.wax_weight(pairing))
  divide_rounding(pour.castings[pairing.casting].weight * 1000, predicted) - 1000
}

pub fn Gauge.fit(self, pour: Pour, pairing: Pairing) -> Fit {
  deviation = @deviation(pour, pairing)
  most = @tolerance + if pairing.is_joined() { max_gate } else { 0 }
  if deviation < -@tolerance { :light } else if deviation > most { :heavy } else { :fits }
}

// The multiple is the total bronze over the total wax, so a gram of error on a small part counts
// for little. Short pours lack metal and joined castings have a gate, so they're left out.
pub fn learn(pour: Pour, settings: Settings) -> Gauge {
  middle = middle_ratio(
    pour.matches.filter(is_whole_pair).map(made => ratio_of(pour, made.pairing)),
    settings.starting_multiple,
  )

  var readings = List<Reading>(), bronze = 0, wax = 0, counted = 0
  for made in pour.matches {
    ratio = ratio_of(pour, made.pairing)
    is_counted = is_whole_pair(made) and is_typical(ratio, middle)
    readings.push(Reading { casting: made.pairing.casting, ratio, is_counted })
    if not is_counted { continue }
    bronze += pour.castings[made.pairing.casting].weight
    wax += pour.wax_weight(made.pairing)
    counted += 1
  }

  Gauge {
    multiple: if counted == 0 { settings.starting_multiple } else { average(bronze, wax) },
    tolerance: settings.tolerance * if counted < pairs_to_settle { 20 } else { 10 },
    readings,
  }
}

// No metal is lighter than wax or a hundred times as heavy, so one list must be in the wrong unit.
pub fn has_odd_units(pour: Pour) -> Bool {
  if pour.waxes.is_empty() or pour.castings.is_empty() { return false }
  wax = pour.waxes.sum(it => Int(it.weight)) / pour.waxes.size
  bronze = pour.castings.sum(it => Int(it.weight)) / pour.castings.size
  bronze < wax or bronze > 100 * wax
}

fn is_whole_pair(made: Match) -> Bool { made.verdict == :sound and not made.pairing.is_joined() }

fn ratio_of(pour: Pour, pairing: Pairing) -> Int {
  divide_rounding(pour.castings[pairing.casting].weight * 100, pour.wax_weight(pairing))
}

// The median. The starting multiple has a vote, and another in a tie, so one odd pair can't move
// it.
fn middle_ratio(take ratios: List<Int>, start: Multiple) -> Int {
  ratios.push(start.units)
  if ratios.size % 2 == 0 { ratios.push(start.units) }
  ratios.sort()
  ratios[ratios.size / 2]
}

fn is_typical(ratio: Int, middle: Int) -> Bool {
  as_multiple(ratio) is not none and (ratio - middle).abs() * 100 <= middle * outlier_percent
}

fn average(bronze: Int, wax: Int) -> Multiple {
  as_multiple(divide_rounding(bronze * 100, wax)) else panic("each counted ratio is a Multiple")
}

fn as_multiple(ratio: Int) -> Multiple? { Multiple.of(Hundredths.units(ratio)) }

fn divide_rounding(amount: Int, by: Int) -> Int { (amount + by / 2) / by }
