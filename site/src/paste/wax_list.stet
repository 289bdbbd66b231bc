// Reads the wax room's list. A line has a mark, a sculpture, a section, a weight and a note, and
// may leave out all but the weight and something to call it by.
import ../rules/pour { Wax }
import ../rules/sculptures { is_same_name }
import ../rules/weight { Unit, is_number }
import ./cells {
  has_comma_columns, is_mark_or_grams, looks_like_mark, split_columns, split_line, split_words,
}
import ./column_order { ColumnOrder, guess_order }
import ./headings { Colon }
import ./sheet { Context, Listing, Sheet }
import ./trouble { Trouble }
import ./wax_names { Names, read_names, three_as_written }
import ./weights { find_weight, holds_weight_with_unit, read_weight_and_note }

// The order is guessed before any row is read, since the last may tell the order of the first.
pub fn read_waxes(sheet: Sheet) -> Listing<Wax> {
  outline = sheet.outline(judge_colon)
  guess = guess_order(outline.rows.filter_map(row => columns_to_guess(row.text, row.context)))
  outline.read((text, context, earlier) => read_wax(text, context, guess, earlier))
}

// The unit of a bare number on each wax's line, which titles above it may have set.
pub fn wax_units(sheet: Sheet) -> List<Unit> {
  sheet.outline(judge_colon).rows.map(row => row.context.unit)
}

// A heading that seems to hold a weight may be a wax. A wrong guess would lose either that wax or
// a sculpture, so she has to say.
fn judge_colon(before: Str) -> Colon {
  columns = split_columns(before)
  has_inner_number = columns.size > 2
    and columns[1..columns.size - 1].any(it => is_number(it) or is_mark_or_grams(it))
  if has_inner_number or holds_weight_with_unit(before) { :unclear } else { :ends_heading }
}

// A row has no say if it's under a heading or titles, or has no weight or no columns.
fn columns_to_guess(text: Str, context: Context) -> List<Text>? {
  if context.heading is not none or context.titled_order is not none { return none }
  line = split_line(text)
  weight_at = find_weight(line) catch _ { return none }
  if line.has_columns { three_as_written(line, weight_at) } else { none }
}

fn read_wax(text: Str, context: Context, guess: ColumnOrder, earlier: [Wax]) -> Wax fails Trouble {
  // Under a heading, every wax is that sculpture's, so it can't be ready without them.
  claim if succeeds and context.heading is some(heading) { is_same_name(heading, result.sculpture) }

  line = split_line(text)
  weight_at = find_weight(line)
  if not line.has_columns and has_comma_columns(text) { fail Trouble.crowded_weight }
  if not line.has_columns and has_stray_colon(text, weight_at) { fail Trouble.stray_colon }
  (weight, note) = read_weight_and_note(line, weight_at, context.unit)

  names = read_names(line, weight_at, context, guess, earlier)
  if names == Names {} { fail Trouble.no_name }
  sculpture = name_sculpture(names, context.heading, earlier)
  Wax { mark: names.mark, sculpture, section: name_section(names), weight, note }
}

// Before a typed line's weight, a colon may only end its mark or its name. Any other may end a
// heading, as in "Dancer: D1 Head 212".
fn has_stray_colon(text: Str, weight_at: Size) -> Bool {
  parts = text.split(':').list()
  for at in 1..parts.size {
    before = split_words(parts[..at].join(":"))
    if before.size > weight_at { break }
    ends_mark = before is [first] and looks_like_mark(first)
    ends_name = before.size == weight_at and parts[at].starts_with(" ")
    if not ends_mark and not ends_name { return true }
  }

  false
}

fn name_sculpture(names: Names, heading: Text?, earlier: [Wax]) -> Text fails Trouble {
  claim if succeeds and heading is some(above) { is_same_name(above, result) }

  if heading is some(above) and not names.can_be_under(above) {
    fail Trouble.other_sculpture(names.sculpture, above)
  }

  if not names.sculpture.is_empty() { return names.sculpture }
  heading else earlier.last()?.sculpture else "Untitled"
}

fn name_section(names: Names) -> Text {
  if not names.section.is_empty() { return names.section }
  if names.mark.is_empty() { names.sculpture } else { "Section {names.mark}" }
}
