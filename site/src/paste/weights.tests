import ./sheet { Sheet }
import ./wax_list { read_waxes }

test "a weight by itself is read, or refused, as on a wax's line" {
  unit = each(Unit.g, Unit.kg)
  text = each(
    "112",
    " 0.08 kg ",
    "1,250",
    "1,25 g",
    "2 lb, 8 oz",
    "12G",
    "80\u{a0}g",
    "1.45\tkg",
    "0",
    "heavy",
    "",
    "-5",
    "2 kg 300 g",
    "2 1/2 lb",
    "10001 kg",
  )
  gap = if text.has('\t') { "\t" } else { " " }
  listed = read_waxes(Sheet { text: "A1{gap}Head{gap}{text}", unit }).pieces.first()
  expect read_lone_weight(text, unit) == listed?.weight
}

test "a weight by itself has no note, and no second number" {
  expect read_lone_weight(each("112 3", "1, 250", "112 g patched", "about 112"), :g) is none
}
