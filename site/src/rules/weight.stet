// Weights, and how people write them.

// A weight is in milligrams, so that ounces and grams both fit a whole number. The most is 10 t.
pub type Weight = Int where 1 <= it <= 10_000_000_000

pub table Unit | milligrams: F64 | places: Int | spellings: Str {
  g            | 1_000.0         | 1           | "g gm gr gram grams"
  kg           | 1_000_000.0     | 3           | "kg kgs kilo kilos kilograms"
  oz           | 28_349.523125   | 2           | "oz ounce ounces"
  lb           | 453_592.37      | 2           | "lb lbs pound pounds"
}

pub fn Unit.spelled(word: Str) -> Unit? {
  lower = word.trim_suffix(".").lower_ascii()
  Unit.all.first_where(unit => unit.spellings.words().list().has(lower))
}

// Grams lose a decimal that says nothing. The other units keep theirs, so that a column lines up.
pub fn Unit.show(self, milligrams: Int) -> Text {
  amount = F64(milligrams) / @milligrams
  is_whole = self == :g and (amount >= 1000.0 or milligrams % 1000 == 0)
  "{amount.to_fixed(if is_whole { 0 } else { @places }).with_commas()} {@name}"
}

// Unlike `show`, it has as many decimals as it needs to be read back to the milligram.
pub fn Unit.write(self, weight: Weight) -> Text {
  amount = F64(weight) / @milligrams
  List
      .filled_by(7, places => "{amount.to_fixed(places)} {@name}")
      .first_where(text => read_weight(text, self) == weight)
    else panic("a millionth of any unit is at most a milligram")
}

const numeral = ascii_set("0123456789.,")

// What's left once any number at the start is taken off.
pub fn after_number(text: Str) -> Str { text.trim_start_chars(numeral) }

// Reads "212", "1,250 g", "2,05kg" or "4 lb 6 oz". A number with no unit is in `usual`.
pub fn read_weight(text: Str, usual: Unit) -> Weight? {
  (digits, rest) = split_number(text)
  (word, ounces) = rest.cut(' ')
  unit = if word.is_empty() { usual } else { try Unit.spelled(word) }
  var amount = try read_number(digits, unit)
  if ounces is some(written) {
    if unit != :lb or amount != amount.floor() { return none }
    amount += (try read_ounces(written)) / 16.0
  }

  Weight.of(try (amount * unit.milligrams).round().to_int())
}

pub fn is_weight(text: Str) -> Bool { read_weight(text, :g) is not none }

pub fn is_weight_with_unit(text: Str) -> Bool {
  is_weight(text) and not split_number(text).1.is_empty()
}

pub fn is_number(text: Str) -> Bool {
  (digits, rest) = split_number(text)
  rest.is_empty() and read_number(digits, :g) is not none
}

fn read_ounces(text: Str) -> F64? {
  (digits, word) = split_number(text)
  if not word.is_empty() and Unit.spelled(word) != some(Unit.oz) { return none }
  ounces = try read_number(digits, :oz)
  if ounces < 16.0 { ounces } else { none }
}

// A comma at the end is punctuation, as in "2 kg, rough".
fn split_number(text: Str) -> (Str, Str) {
  bare = text.trim().trim_suffix(",")
  rest = after_number(bare)
  (bare.trim_suffix(rest), rest.trim())
}

// A comma groups thousands in "1,250 g". In "1,25 g" and "1,250 kg" it's a decimal comma. In ",800"
// it's neither, but the end of a blank column.
fn read_number(digits: Str, unit: Unit) -> F64? {
  if digits.starts_with(",") { return none }

  groups = digits.cut('.').0.split(',').list()
  is_grouped = unit != :kg
    and 1 <= groups[0].size <= 3
    and not digits.starts_with("0")
    and groups[1..].all(group => group.size == 3)
  digits.replace(",", if is_grouped { "" } else { "." }).to_float()
}
