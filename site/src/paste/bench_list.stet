// Reads the weights taken after cutoff. A line has a bench number, a mark, a weight and a note, in
// that order, and may leave out all but the weight.
import ../rules/pour { Casting }
import ../rules/weight { is_weight, is_weight_with_unit, read_weight }
import ./cells { as_mark, looks_like_mark, split_line }
import ./sheet { Context, Listing, Sheet, Trouble }

pub fn read_castings(sheet: Sheet) -> Listing<Casting> { sheet.read(read_casting) }

fn read_casting(text: Str, context: Context, earlier: [Casting]) -> Casting fails Trouble {
  line = split_line(if text.strip_prefix("No.") is some(rest) { "#{rest.trim()}" } else { text })
  cells = line.cells
  number = leading_number(cells)
  if number is not none and earlier.any(casting => casting.number == number) {
    fail Trouble.repeated_number
  }

  is_number_blank = cells is ["", ..] and starts_with_mark_and_weight(cells[1..])
  mark_at = if number is not none or is_number_blank { 1 } else { 0 }
  has_mark = starts_with_mark_and_weight(cells[mark_at..])
  weight_at = if has_mark { mark_at + 1 } else { mark_at }
  weight = read_weight(cells.get(weight_at) else "", context.unit) else fail Trouble.no_weight

  // In "4, D3" and "4, left hand, 950", the 4 is more likely a bench number than a weight.
  is_doubtful = weight_at == 0 and not is_weight_with_unit(cells[0])
  if is_doubtful and line.rest(1).bytes.any(byte => byte.is_digit()) { fail Trouble.two_weights }

  Casting {
    number,
    mark: if has_mark { as_mark(cells[mark_at]) } else { "" },
    weight,
    note: line.rest(weight_at + 1),
  }
}

// "#12" and "12." are bench numbers. A plain 12 is only one if both a mark and a weight follow it.
fn leading_number(cells: [Text]) -> Int? {
  first = try cells.first()
  digits = first.trim_prefix("#").trim_suffix(".").trim_suffix(")")
  number = Int(try u32.of(try digits.parse_digits(10)))
  if digits != first or starts_with_mark_and_weight(cells[1..]) { number } else { none }
}

fn starts_with_mark_and_weight(cells: [Text]) -> Bool {
  cells is [mark, weight, ..] and looks_like_mark(mark) and is_weight(weight)
}
