// Reads the wax room's list. A line has a mark, a sculpture, a section, a weight and a note, and
// may leave out all but the weight and something to call it by.
import unicode
import ../rules/pour { Wax }
import ../rules/sculptures { is_same_name }
import ../rules/weight { is_number, is_weight, is_weight_with_unit }
import ./cells {
  Line, as_mark, has_comma_columns, is_mark_or_grams, is_one_word, join_filled, looks_like_mark,
  split_line,
}
import ./sheet { Context, Listing, Sheet, Trouble, read_weight_and_note }

pub fn read_waxes(sheet: Sheet) -> Listing<Wax> { sheet.read(_ => false, read_wax) }

fn read_wax(text: Str, context: Context, earlier: [Wax]) -> Wax fails Trouble {
  // Under a heading, every wax is that sculpture's, so it can't be ready without them.
  claim if succeeds and context.heading is some(heading) { is_same_name(heading, result.sculpture) }

  line = split_line(text)
  weight_at = find_weight(line)
  if not line.has_columns and has_comma_columns(text) { fail Trouble.crowded_weight }
  (weight, note) = read_weight_and_note(line, weight_at, context.unit)

  var names: List<Text> = copy line.cells[..weight_at]
  mark_at = find_mark(names, line.has_columns, context.heading, earlier)
  mark = if mark_at is some(at) { as_mark(names.remove(at)) } else { "" }

  // A sculpture keeps its column when the section's is blank.
  names_sculpture = line.has_columns
    and (names.count(name => not name.is_empty()) > 1 or (names is [first, ""] and first != ""))
  names.retain(name => not name.is_empty())
  if mark.is_empty() and names.is_empty() { fail Trouble.no_name }

  // Such a line belongs to its heading, even if the line before it named another sculpture.
  is_mark_and_name =
    not mark.is_empty() and not names.is_empty() and (weight_at == 2 or not line.has_columns)

  sculpture: Text = if names_sculpture {
    names.remove(0)
  } else if context.heading is some(heading) and (context.is_heading_new or is_mark_and_name) {
    heading
  } else {
    earlier.last()?.sculpture else "Untitled"
  }

  section = name_section(names, mark, sculpture)
  Wax { mark, sculpture, section, weight, note }
}

fn name_section(names: [Text], mark: Str, sculpture: Str) -> Text {
  if not names.is_empty() { return join_filled(names, " ") }
  if mark.is_empty() { sculpture } else { "Section {mark}" }
}

// It's the number that has a unit, or else the last one, unless another could have been meant.
fn find_weight(line: Line) -> Size fails Trouble {
  with_units = line.cells.count(cell => is_surely_weight(cell))
  if with_units > 1 { fail Trouble.two_weights }
  if line.cells.find_where(cell => is_surely_weight(cell)) is some(at) { return at }

  last = line.cells.find_last_where(cell => is_weight(cell)) else fail Trouble.no_weight
  if has_rival_numbers(line) { fail Trouble.two_weights }
  last
}

fn is_surely_weight(cell: Str) -> Bool { is_weight_with_unit(cell) and not is_mark_or_grams(cell) }

const around_numbers = ascii_set("()[]~,.")

// A number in the first cell is a mark. With no columns, a name may end in one too: "Panel 2 340".
fn has_rival_numbers(line: Line) -> Bool {
  after_mark = line.cells[1..]
  if line.has_columns { return after_mark.count(cell => is_weight(cell)) > 1 }

  are_numbers =
    after_mark.map(word => is_number(word.trim_chars(around_numbers)) or is_mark_or_grams(word))
  allowed = if are_numbers is [.., true, true] { 2 } else { 1 }
  are_numbers.count(it => it) > allowed
}

fn find_mark(names: [Text], has_columns: Bool, heading: Text?, earlier: [Wax]) -> Size? {
  likely = names.find_where(name => looks_like_mark(name))
  if not has_columns {
    return if likely == some(0) { likely } else { none }
  }

  // A heading has named the sculpture, so in "LFL, Left foreleg" any other word is a mark.
  if heading is some(sculpture) and names is [first, section] {
    is_lone_name = section.is_empty() and looks_like_name(first)
    if is_one_word(first) and not is_lone_name and not is_same_name(first, sculpture) { return 0 }
  }

  if names.size < 3 { return likely }

  // The mark comes first, unless the row is plainly like "Dancer, D5, Left hand".
  at = likely else 0
  if at == 0 or not looks_like_name(names[0]) { return 0 }
  is_plain = not names[at].is_empty()
    or heading == some(names[0])
    or earlier.any(wax => wax.sculpture == names[0])
  if is_plain { at } else { 0 }
}

// "Dancer" and "Grey Heron" are written like names. "LFL" and "lh" aren't.
fn looks_like_name(cell: Str) -> Bool {
  not is_one_word(cell) or (cell != unicode.upper(cell) and cell != unicode.lower(cell))
}
