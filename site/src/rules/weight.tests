test "a weight is read in its own unit, or else in the list's" {
  expect read_weight("212", :g) == 212_000
  expect read_weight("2.05", :kg) == 2_050_000
  expect read_weight(" 2.05KG ", :g) == 2_050_000
  expect read_weight("840 grams", :kg) == 840_000
  expect read_weight("1 oz.", :g) == 28_350
  expect read_weight("2 lb 8 oz", :g) == 1_133_981
  expect read_weight("2lb 8", :g) == 1_133_981
}

test "a comma may group thousands or be a decimal mark" {
  expect read_weight("1,250 g", :g) == 1_250_000
  expect read_weight("1,250.5", :g) == 1_250_500
  expect read_weight("12,5", :g) == 12_500
  expect read_weight("0,250", :g) == 250
  expect read_weight("1,250 kg", :g) == 1_250_000
}

test "what isn't a weight is refused" {
  text =
    each("", "0", "-5", "g", "12 stone", "1.2.3", "3,12,950", "1e3", "2 kg 4", "99999 kg", "D1")
  expect read_weight(text, :g) is none
}

test "a weight is shown as a scale would show it" {
  expect Unit.g.show(212_000) == "212 g"
  expect Unit.g.show(41_500) == "41.5 g"
  expect Unit.g.show(1_250_400) == "1,250 g"
  expect Unit.kg.show(2_050_000) == "2.050 kg"
  expect Unit.lb.show(1_133_981) == "2.50 lb"
}

test "a weight that's written out reads back to the milligram" (weight: Weight, unit: Unit) {
  expect read_weight(unit.write(weight), :g) == weight
}

test "a weight is written with no more decimals than it needs" {
  expect [100_000, 38_250, 1_020_400].map(it => Unit.g.write(it))
    == ["100 g", "38.25 g", "1020.4 g"]
  expect Unit.kg.write(1_250_000_000) == "1250 kg" and Unit.lb.write(1_133_981) == "2.5 lb"
}
