import ./helpers { joined, pour_of, single }

// Each casting is confirmed as sound, against a wax of 100 g.
fn taught_by(castings: [Int]) -> Gauge {
  var pour = pour_of(castings.map(_ => ("", 100)), castings.map(grams => ("", grams)))
  for at in 0..castings.size { pour.confirm(single(at, at), :sound) }
  learn(pour, Settings {})
}

test "the multiple starts as a guess, and the tolerance tightens at the third pair" {
  expect taught_by([]).multiple == 10.00 and taught_by([]).tolerance == 100
  expect taught_by([950]).multiple == 9.50
  expect taught_by([950, 940]).multiple == 9.45 and taught_by([950, 940]).tolerance == 100
  expect taught_by([950, 940, 965]).multiple == 9.52 and taught_by([950, 940, 965]).tolerance == 50
}

test "a large pair counts for more than a small one" {
  var pour = pour_of([("", 900), ("", 100)], [("", 8100), ("", 1000)])
  pour.confirm(single(0, 0), :sound)
  pour.confirm(single(1, 1), :sound)
  expect learn(pour, Settings {}).multiple == 9.10
}

test "one odd pair teaches nothing, but two that agree overrule the guess" {
  expect taught_by([600]).multiple == 10.00 and taught_by([600]).pairs_counted() == 0
  expect taught_by([950, 600, 940]).multiple == 9.45
  expect taught_by([290, 300]).multiple == 2.95
  expect taught_by([1, 1]).multiple == 10.00
}

test "short pours and joined castings teach nothing" {
  var pour = pour_of([("", 100), ("", 100), ("", 100)], [("", 920), ("", 2100)])
  pour.confirm(single(0, 0), :short)
  pour.confirm(joined(1, 1, 2), :sound)
  expect learn(pour, Settings {}).multiple == 10.00
}

test "a casting fits right up to the tolerance" {
  pour = pour_of([("", 100)], [("", 949), ("", 950), ("", 1050), ("", 1051)])
  gauge = Gauge { multiple: 10.00, tolerance: 50 }
  expect [0, 1, 2, 3].map(at => gauge.fit(pour, single(at, 0))) == [:light, :fits, :fits, :heavy]
  expect gauge.deviation(pour, single(0, 0)) == -51
}

test "the multiple lies among the pairs that taught it, in whatever order" (offsets: List<u8>) {
  castings = offsets.map(offset => 700 + 2 * Int(offset))
  gauge = taught_by(castings)
  expect gauge.multiple == taught_by(castings.reversed()).multiple
  ratios = gauge.readings.filter(reading => reading.is_counted).map(reading => reading.ratio)
  expect (ratios.min() else 1000) <= gauge.multiple.units <= (ratios.max() else 1000)
}
