// Finds the weight among a line's cells, and tells it from the note after it.
import ../rules/weight {
  Unit, Weight, after_number, is_number, is_weight, is_weight_with_unit, read_weight,
}
import ./cells { Line, is_mark_or_grams, split_line, starts_with_weight_and_unit }
import ./trouble { Trouble }

const around_units = ascii_set("()?,")

// Reads the weight in this cell and the note after it. Its unit may be in the next cell.
pub fn read_weight_and_note(line: Line, at: Size, usual: Unit) -> (Weight, Text) fails Trouble {
  (cell, next) = (line.cells.get(at) else "", line.cells.get(at + 1) else "")
  has_unit = is_weight_with_unit(cell)
  next_unit = if has_unit { none } else { Unit.spelled(next.trim_chars(around_units)) }
  weight = read_weight(cell, next_unit else usual) else fail Trouble.no_weight
  note_at = if next_unit is none { at + 1 } else { at + 2 }

  // In "2 kg 300 g" and "2 1/2 lb", what looks like a note is the rest of the weight.
  goes_on = if has_unit or next_unit is not none {
    starts_with_weight_and_unit(line.cells[note_at..].join(" "))
  } else {
    not line.has_columns and is_fraction(next)
  }

  // In "5 lb 2 pinholes", what looks like the rest of the weight is the note.
  has_bare_ounces = has_unit and cell[cell.size - 1].is_digit()
  runs_into_note = has_bare_ounces and not line.has_columns and not next.is_empty()

  if goes_on or runs_into_note { fail Trouble.unclear_weight }
  (weight, line.rest(note_at))
}

fn is_fraction(word: Str) -> Bool {
  ["¼", "½", "¾"].any(it => word.starts_with(it))
    or (word.cut('/') is (top, some(_)) and top.parse_digits(10) is not none)
}

// Reads a weight that's given by itself, as it would be read on a wax's line. It can't have a note.
pub fn read_lone_weight(text: Str, usual: Unit) -> Weight? {
  line = split_line(text.replace("\u{a0}", " "))
  (weight, note) = read_weight_and_note(line, 0, usual) catch _ { return none }
  if note.is_empty() { weight } else { none }
}

// A wax's weight is the number that has a unit, or else the last one, unless another could have
// been meant.
pub fn find_weight(line: Line) -> Size fails Trouble {
  with_units = line.cells.count(cell => is_surely_weight(cell))
  if with_units > 1 { fail Trouble.two_weights }
  if line.cells.find_where(cell => is_surely_weight(cell)) is some(at) { return at }

  last = line.cells.find_last_where(cell => is_weight(cell)) else fail Trouble.no_weight
  if has_rival_numbers(line) { fail Trouble.two_weights }
  last
}

fn is_surely_weight(cell: Str) -> Bool { is_weight_with_unit(cell) and not is_mark_or_grams(cell) }

const around_numbers = ascii_set("()[]~,.")

// A number in the first cell is a mark. With no columns, a name may end in one too: "Panel 2 340".
fn has_rival_numbers(line: Line) -> Bool {
  after_mark = line.cells[1..]
  if line.has_columns { return after_mark.count(cell => is_weight(cell)) > 1 }

  are_numbers =
    after_mark.map(word => is_number(word.trim_chars(around_numbers)) or is_mark_or_grams(word))
  allowed = if are_numbers is [.., true, true] { 2 } else { 1 }
  are_numbers.count(it => it) > allowed
}

const around_weights = ascii_set(" \t,;|:()[]\"~?=-")

pub fn holds_weight_with_unit(text: Str) -> Bool {
  words = text.split_in(around_weights).filter(word => not word.is_empty())
  for at, word in words {
    if not word.bytes.any(byte => byte.is_digit()) or is_mark_or_grams(word) { continue }
    rest = after_number(word)
    unit = if rest.is_empty() { words.get(at + 1) else "" } else { rest }
    if Unit.spelled(unit) is not none { return true }
  }

  false
}
