// Reads the wax room's list. A line has a mark, a sculpture, a section, a weight and a note, and
// may leave out all but the weight and something to call it by.
import ../rules/pour { Wax }
import ../rules/weight { is_weight, is_weight_with_unit, read_weight }
import ./cells { Line, as_mark, join_filled, looks_like_mark, split_line }
import ./sheet { Context, Listing, Sheet, Trouble }

pub fn read_waxes(sheet: Sheet) -> Listing<Wax> { sheet.read(read_wax) }

fn read_wax(text: Str, context: Context, earlier: [Wax]) -> Wax fails Trouble {
  line = split_line(text)
  weight_at = find_weight(line)
  weight = read_weight(line.cells[weight_at], context.unit) else fail Trouble.no_weight

  var names: List<Text> = copy line.cells[..weight_at]
  mark = if find_mark(names, line.has_columns) is some(at) { as_mark(names.remove(at)) } else { "" }
  names.retain(name => not name.is_empty())
  if mark.is_empty() and names.is_empty() { fail Trouble.no_name }

  sculpture: Text = if line.has_columns and names.size > 1 {
    names.remove(0)
  } else {
    context.heading else earlier.last()?.sculpture else "Untitled"
  }

  section = if names.is_empty() { "Section {mark}" } else { join_filled(names, " ") }
  Wax { mark, sculpture, section, weight, note: line.rest(weight_at + 1) }
}

// It's the number that has a unit, or else the last one, since a name may end in one: "Panel 2
// 340".
fn find_weight(line: Line) -> Size fails Trouble {
  with_units = line.cells.count(cell => is_weight_with_unit(cell))
  if with_units > 1 { fail Trouble.two_weights }
  if line.cells.find_where(cell => is_weight_with_unit(cell)) is some(at) { return at }

  last = line.cells.find_last_where(cell => is_weight(cell)) else fail Trouble.no_weight

  // A number in the first column is a mark.
  if line.has_columns and line.cells[1..].count(cell => is_weight(cell)) > 1 {
    fail Trouble.two_weights
  }

  last
}

fn find_mark(names: [Text], has_columns: Bool) -> Size? {
  likely = names.find_where(name => looks_like_mark(name))
  if not has_columns {
    return if likely == some(0) { likely } else { none }
  }

  if names.size >= 3 { likely else 0 } else { likely }
}
