// Reads the weights taken after cutoff. A line has a bench number, a mark, a weight and a note, in
// that order, and may leave out all but the weight.
import ../rules/marks { Mark, marks_in }
import ../rules/pour { Casting, Wax, positions }
import ../rules/weight { is_weight, is_weight_with_unit }
import ./cells { as_mark, is_one_word, looks_like_mark, split_line }
import ./headings { Colon }
import ./sheet { Context, Listing, Sheet }
import ./trouble { Trouble }
import ./weights { read_weight_and_note }

pub fn read_castings(sheet: Sheet, waxes: [Wax]) -> Listing<Casting> {
  wax_marks = Set.of(waxes.flat_map(wax => marks_in(wax.mark)))
  sheet
    .outline(before => judge_colon(before, wax_marks))
    .read((text, context, earlier) => read_casting(text, context, earlier, wax_marks))
}

// It's a casting if its weight has a unit, or follows a mark or a bench number. So "12 March:" is a
// heading.
fn judge_colon(before: Str, wax_marks: Set<Mark>) -> Colon {
  cells = split_line(before).cells
  is_casting = cells.any(cell => is_weight_with_unit(cell))
    or positions(cells.size).any(at => starts_with_mark_and_weight(cells[at..], wax_marks))
  if is_casting { :ends_piece } else { :ends_heading }
}

fn read_casting(text: Str, context: Context, earlier: [Casting], wax_marks: Set<Mark>) -> Casting
    fails Trouble {
  line = split_line(if text.strip_prefix("No.") is some(rest) { "#{rest.trim()}" } else { text })
  cells = line.cells
  number = leading_number(cells, wax_marks)
  if number is not none and earlier.any(casting => casting.number == number) {
    fail Trouble.repeated_number
  }

  is_number_blank = cells is ["", ..] and starts_with_mark_and_weight(cells[1..], wax_marks)
  mark_at = if number is not none or is_number_blank { 1 } else { 0 }
  has_mark = starts_with_mark_and_weight(cells[mark_at..], wax_marks)
  weight_at = if has_mark { mark_at + 1 } else { mark_at }
  (weight, note) = read_weight_and_note(line, weight_at, context.unit)

  // In "4, D3" and "4, left hand, 950", the 4 is more likely a bench number than a weight.
  is_doubtful = weight_at == 0 and not is_weight_with_unit(cells[0])
  if is_doubtful and line.rest(1).bytes.any(byte => byte.is_digit()) { fail Trouble.two_weights }

  mark = if has_mark { as_mark(cells[mark_at]) } else { "" }
  if not line.has_columns and has_rival_number(mark, cells[weight_at..], wax_marks) {
    fail Trouble.unclear_weight
  }

  Casting { number, mark, weight, note }
}

// With nothing to close it off, the 2 in "D2 2 pieces 950 g" or "361 2 pinholes" may not be the
// weight, and nor may the 3 in "H 3 950".
fn has_rival_number(mark: Str, from_weight: [Text], wax_marks: Set<Mark>) -> Bool {
  [weight, next, ..] = from_weight else return false
  if not weight[weight.size - 1].is_digit() { return false }

  is_weight(next)
    or from_weight.any(word => is_weight_with_unit(word))
    or (is_weight(mark) and not is_on_wax_list(mark, wax_marks))
}

// "#12" and "12." are bench numbers. A plain 12 is only one if both a mark and a weight follow it.
fn leading_number(cells: [Text], wax_marks: Set<Mark>) -> Int? {
  first = try cells.first()
  digits = first.trim_prefix("#").trim_suffix(".").trim_suffix(")")
  number = Int(try u32.of(try digits.parse_digits(10)))
  if digits != first or starts_with_mark_and_weight(cells[1..], wax_marks) { number } else { none }
}

fn starts_with_mark_and_weight(cells: [Text], wax_marks: Set<Mark>) -> Bool {
  cells is [mark, weight, ..]
    and (looks_like_mark(mark) or is_on_wax_list(mark, wax_marks))
    and is_weight(weight)
}

// Only the wax list can tell that "LFL" or "LFL+BASE" is a mark.
fn is_on_wax_list(cell: Str, wax_marks: Set<Mark>) -> Bool {
  cell.split('+').list().all(part => is_one_word(part) and wax_marks.has(Mark(part)))
}
