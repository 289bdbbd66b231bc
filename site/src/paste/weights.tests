import ../rules/pour { Casting, Wax }
import ./helpers { Separator, read_both }
import ./sheet { Sheet }
import ./wax_list { read_waxes }

test "a weight by itself is read, or refused, as on a wax's line" {
  unit = each(Unit.g, Unit.kg)
  text = each(
    "112",
    " 0.08 kg ",
    "1,250",
    "1,25 g",
    "2 lb, 8 oz",
    "12G",
    "80\u{a0}g",
    "1.45\tkg",
    "0",
    "heavy",
    "",
    "-5",
    "2 kg 300 g",
    "2 1/2 lb",
    "10001 kg",
  )
  gap = if text.has('\t') { "\t" } else { " " }
  listed = read_waxes(Sheet { text: "A1{gap}Head{gap}{text}", unit }).pieces.first()
  expect read_lone_weight(text, unit) == listed?.weight
}

test "a weight by itself has no note, and no second number" {
  expect read_lone_weight(each("112 3", "1, 250", "112 g patched", "about 112"), :g) is none
}

// How a wax's line and a casting's are read, if they end alike. A line that's refused gives none.
fn weights_read(gap: Str, ending: Str) -> List<Int?> {
  waxes = Sheet { text: "A1{gap}Body{gap}{ending}" }
  pour = read_both(waxes, Sheet { text: "#3{gap}A1{gap}{ending}" })
  [pour.waxes.first().map(it => Int(it.weight)), pour.castings.first().map(it => Int(it.weight))]
}

test "a weight keeps its unit before a comma, or in a column of its own" {
  expect weights_read(" ", "1.45 kg, patched") == [1_450_000, 1_450_000]
  expect weights_read("\t", "1.45\tkg") == [1_450_000, 1_450_000]
}

test "half of a weight isn't taken for all of it" {
  expect weights_read(" ", "2 lb, 8 oz") == [1_133_981, 1_133_981]
  expect weights_read(" ", each("2 kg 300 g", "2 1/2 lb")) == [none, none]
}

table Scale | spelled: Str | milligrams: F64 {
  grams     | "g"          | 1_000.0
  kilograms | "KG"         | 1_000_000.0
  ounces    | "oz."        | 28_349.523125
  pounds    | "lbs"        | 453_592.37
}

type Amount = Int where 1 <= it <= 999
type Ounces = Int where 1 <= it <= 15

fn on_both_lists(milligrams: F64) -> List<Int?> { List.filled(2, milligrams.round().to_int()) }

test "a weight keeps its unit, whatever is round that" (
  amount: Amount,
  scale: Scale,
  separator: Separator,
) {
  (unit, gap) = (scale.spelled, separator.text)
  meant = on_both_lists(F64(amount) * scale.milligrams)
  for ending in [" {unit}", "{unit},", " {unit}, rough", " {unit}?", " ({unit}) rough"] {
    expect weights_read(" ", "{amount}{ending}") == meant
  }

  for ending in ["{unit}{gap}{gap}", "{gap}{unit}", "{gap}{unit}{gap}rough"] {
    expect weights_read(gap, "{amount}{ending}") == meant
  }
}

test "a weight in two parts is read whole, or refused" (amount: Amount, ounces: Ounces) {
  meant = on_both_lists((F64(amount) + F64(ounces) / 16.0) * Scale.pounds.milligrams)
  for gap in [" ", ", ", "\t"] {
    for middle in [" lb ", " lb, ", "lbs, "] {
      expect weights_read(gap, "{amount}{middle}{ounces} oz{gap}rough") == meant
    }
  }

  for rest in [" kg {ounces} g", " kg, {ounces} g", " {ounces}/16 lb", " ½ lb"] {
    expect weights_read(" ", "{amount}{rest}") == [none, none]
  }

  for rest in [" lb\t{ounces} oz", "\tlb\t{ounces}\toz"] {
    expect weights_read("\t", "{amount}{rest}") == [none, none]
  }
}

test "the mark 1G isn't a gram" {
  pour = read_both(Sheet { text: "1G, Hare, Head, 95" }, Sheet { text: "#3 1G 950" })
  expect pour.castings == [Casting { number: 3, mark: "1G", weight: 950_000 }]
  expect pour.waxes == [Wax { mark: "1G", sculpture: "Hare", section: "Head", weight: 95_000 }]
}

type Letter = u8 where 'A' <= it <= 'Z'
type MarkNumber = Int where 1 <= it <= 99

test "a number and any capital make a mark, on both lists" (number: MarkNumber, letter: Letter) {
  mark = "{number}{Char(letter)}"
  for (first, gap) in [(" ", " "), (" ", ", "), (",", ","), ("\t", "\t")] {
    waxes = Sheet { text: "{mark}{first}Head{gap}95\n{mark}{first}Ear{gap}9 g" }
    pour = read_both(waxes, Sheet { text: "#3{first}{mark}{gap}950" })
    expect pour.waxes.map(it => (it.mark, Int(it.weight))) == [(mark, 95_000), (mark, 9_000)]
    expect pour.castings == [Casting { number: 3, mark, weight: 950_000 }]
  }
}
