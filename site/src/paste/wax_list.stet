// Reads the wax room's list. A line has a mark, a sculpture, a section, a weight and a note, and
// may leave out all but the weight and something to call it by.
import unicode
import ../rules/pour { Wax }
import ../rules/sculptures { is_same_name }
import ../rules/weight { Unit, is_number }
import ./cells {
  Line, as_mark, has_comma_columns, is_mark_or_grams, is_one_word, is_plainly_mark, looks_like_mark,
  split_columns, split_line, split_words,
}
import ./column_order { ColumnOrder, guess_order }
import ./headings { Colon }
import ./sheet { Context, Listing, Sheet }
import ./trouble { Trouble }
import ./weights { find_weight, holds_weight_with_unit, read_weight_and_note }

// The order is guessed before any row is read, since the last may tell the order of the first.
pub fn read_waxes(sheet: Sheet) -> Listing<Wax> {
  outline = sheet.outline(judge_colon)
  guess = guess_order(outline.rows.filter_map(row => columns_to_guess(row.text, row.context)))
  outline.read((text, context, earlier) => read_wax(text, context, guess, earlier))
}

// The unit of a bare number on each wax's line, which titles above it may have set.
pub fn wax_units(sheet: Sheet) -> List<Unit> {
  sheet.outline(judge_colon).rows.map(row => row.context.unit)
}

// A heading that seems to hold a weight may be a wax. A wrong guess would lose either that wax or
// a sculpture, so she has to say.
fn judge_colon(before: Str) -> Colon {
  columns = split_columns(before)
  has_inner_number = columns.size > 2
    and columns[1..columns.size - 1].any(it => is_number(it) or is_mark_or_grams(it))
  if has_inner_number or holds_weight_with_unit(before) { :unclear } else { :ends_heading }
}

// A row has no say if it's under a heading or titles, or has no weight.
fn columns_to_guess(text: Str, context: Context) -> List<Text>? {
  if context.heading is not none or context.titled_order is not none { return none }
  line = split_line(text)
  weight_at = find_weight(line) catch _ { return none }
  three_columns(line, weight_at, is_mark_first: false)
}

fn read_wax(text: Str, context: Context, guess: ColumnOrder, earlier: [Wax]) -> Wax fails Trouble {
  // Under a heading, every wax is that sculpture's, so it can't be ready without them.
  claim if succeeds and context.heading is some(heading) { is_same_name(heading, result.sculpture) }

  line = split_line(text)
  weight_at = find_weight(line)
  if not line.has_columns and has_comma_columns(text) { fail Trouble.crowded_weight }
  if not line.has_columns and has_stray_colon(text, weight_at) { fail Trouble.stray_colon }
  (weight, note) = read_weight_and_note(line, weight_at, context.unit)

  names = read_names(line, weight_at, context, guess, earlier)
  if names == Names {} { fail Trouble.no_name }
  if context.heading is some(heading) and not names.can_be_under(heading) {
    fail Trouble.other_sculpture(names.sculpture, heading)
  }

  sculpture: Text = if names.sculpture.is_empty() {
    context.heading else earlier.last()?.sculpture else "Untitled"
  } else {
    names.sculpture
  }

  Wax { mark: names.mark, sculpture, section: name_section(names), weight, note }
}

// Before a typed line's weight, a colon may only end its mark or its name. Any other may end a
// heading, as in "Dancer: D1 Head 212".
fn has_stray_colon(text: Str, weight_at: Size) -> Bool {
  parts = text.split(':').list()
  for at in 1..parts.size {
    before = split_words(parts[..at].join(":"))
    if before.size > weight_at { break }
    ends_mark = before is [first] and looks_like_mark(first)
    ends_name = before.size == weight_at and parts[at].starts_with(" ")
    if not ends_mark and not ends_name { return true }
  }

  false
}

// What a line has before its weight. Any of these may be blank.
data Names { mark: Text = "", sculpture: Text = "", section: Text = "" }

fn Names.can_be_under(self, heading: Str) -> Bool {
  @sculpture.is_empty() or is_same_name(heading, @sculpture)
}

fn name_section(names: Names) -> Text {
  if not names.section.is_empty() { return names.section }
  if names.mark.is_empty() { names.sculpture } else { "Section {names.mark}" }
}

fn read_names(
  line: Line,
  weight_at: Size,
  context: Context,
  guess: ColumnOrder,
  earlier: [Wax],
) -> Names {
  alone = read_alone(line.cells[..weight_at], line.has_columns, context.heading, earlier)

  // Under a heading, titles only explain a row that would seem to name another sculpture.
  if context.heading is some(heading)
      and (context.titled_order is none or alone.can_be_under(heading)) {
    return alone
  }

  read_in_order(line, weight_at, context.titled_order else guess) else alone
}

fn read_in_order(line: Line, weight_at: Size, order: ColumnOrder) -> Names? {
  row = try three_columns(line, weight_at, is_mark_first: order.mark == 0)
  Names {
    mark: as_mark(row[order.mark]),
    sculpture: row[order.sculpture],
    section: row[order.section],
  }
}

// It's none unless the line has three columns before its weight.
fn three_columns(line: Line, weight_at: Size, is_mark_first: Bool) -> List<Text>? {
  var cells: List<Text> = copy line.cells[..weight_at]

  // "3rd Dancer, D1, Head" only seems to begin with a mark.
  if line.is_mark_split_off and cells.size > 3 and not is_mark_first {
    cells = ["{cells[0]} {cells[1]}"] + cells[2..]
  }

  row = without_padding(cells, 3)
  if line.has_columns and row.size == 3 { row } else { none }
}

// Goes by how the line's own cells are written.
fn read_alone(cells: [Text], has_columns: Bool, heading: Text?, earlier: [Wax]) -> Names {
  // Under a heading, a row needs no column for its sculpture, but keeps one that repeats it.
  fewest = if heading is none or cells.any(cell => repeats(cell, heading)) { 3 } else { 2 }
  var names = without_padding(cells, fewest)
  mark_at = find_mark(names, has_columns, heading, earlier)
  mark = if mark_at is some(at) { as_mark(names.remove(at)) } else { "" }

  // A sculpture keeps its column when the section's is blank.
  names_sculpture = has_columns
    and (names.count(name => not name.is_empty()) > 1 or (names is [first, ""] and first != ""))
  names.retain(name => not name.is_empty())
  sculpture: Text = if names_sculpture { names.remove(0) } else { "" }
  Names { mark, sculpture, section: names.join(" ") }
}

fn repeats(cell: Str, heading: Text?) -> Bool {
  heading is some(sculpture) and is_same_name(cell, sculpture)
}

// Blank columns between a section's name and its weight only line things up.
fn without_padding(cells: [Text], fewest: Int) -> List<Text> {
  var kept: List<Text> = copy cells
  while kept.size > fewest and kept is [.., ""] { _ = kept.pop() }
  kept
}

fn find_mark(names: [Text], has_columns: Bool, heading: Text?, earlier: [Wax]) -> Size? {
  likely = names.find_where(name => looks_like_mark(name))
  if not has_columns {
    return if likely == some(0) { likely } else { none }
  }

  // A heading has named the sculpture, so in "LFL, Left foreleg" any other word is a mark.
  if heading is not none and names is [first, section] {
    is_sculpture = likely is none and is_named_above(first, earlier)
    is_name = looks_like_name(first) and (section.is_empty() or is_sculpture)
    if is_one_word(first) and not is_name and not repeats(first, heading) { return 0 }
  }

  if names.size < 3 { return likely }

  // The mark comes first, unless the row is plainly like "Dancer, D5, Left hand".
  if repeats(names[1], heading) { return 0 }
  if repeats(names[0], heading) {
    return 1 + (names[1..].find_where(name => looks_like_mark(name)) else 0)
  }

  if heading is not none and is_likelier_mark(names[1], names[0]) { return 1 }

  at = likely else 0
  if at == 0 or not looks_like_name(names[0]) { return 0 }
  if is_plainly_mark(names[at]) or is_named_above(names[0], earlier) { at } else { 0 }
}

// "F1" is more like a mark than "FOX", and "LFL" is more like one than "Fox".
fn is_likelier_mark(cell: Str, other: Str) -> Bool {
  if cell.is_empty() or is_plainly_mark(other) { return false }
  is_plainly_mark(cell)
    or (not other.is_empty() and looks_like_name(other) and not looks_like_name(cell))
}

fn is_named_above(cell: Str, earlier: [Wax]) -> Bool { earlier.any(wax => wax.sculpture == cell) }

// "Dancer" and "Grey Heron" are written like names. "LFL" and "lh" aren't.
fn looks_like_name(cell: Str) -> Bool {
  not is_one_word(cell) or (cell != unicode.upper(cell) and cell != unicode.lower(cell))
}
