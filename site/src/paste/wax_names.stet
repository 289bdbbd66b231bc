// Tells the mark, the sculpture and the section apart, among the cells before a wax's weight.
import unicode
import ../rules/pour { Wax }
import ../rules/sculptures { is_same_name }
import ./cells { Line, as_mark, is_one_word, is_plainly_mark, looks_like_mark }
import ./column_order { ColumnOrder }
import ./sheet { Context }

// What a line has before its weight. Any of these may be blank.
pub data Names { mark: Text = "", sculpture: Text = "", section: Text = "" }

// The names are compared first, so that read_wax's claim can rely on that call returning.
pub fn Names.can_be_under(self, heading: Str) -> Bool {
  is_same_name(heading, @sculpture) or @sculpture.is_empty()
}

// A row of three columns is read in its list's order, and any other by how its own cells look.
// Under a heading, titles only explain a row that would seem to name another sculpture.
pub fn read_names(
  line: Line,
  weight_at: Size,
  context: Context,
  guess: ColumnOrder,
  earlier: [Wax],
) -> Names {
  cells = line.cells[..weight_at]
  if not line.has_columns { return read_words(cells) }

  by_looks = read_by_looks(cells, context.heading, earlier)
  order: ColumnOrder = match (context.heading, context.titled_order) {
    (none, titled) => titled else guess
    (some(heading), some(titled)) if not by_looks.can_be_under(heading) => titled
    else => return by_looks
  }

  read_in_order(line, weight_at, order) else by_looks
}

// A line with no columns may begin with a mark, and never names a sculpture.
fn read_words(words: [Text]) -> Names {
  if words is [first, ..] and looks_like_mark(first) {
    Names { mark: as_mark(first), section: words[1..].join(" ") }
  } else {
    Names { section: words.join(" ") }
  }
}

fn read_in_order(line: Line, weight_at: Size, order: ColumnOrder) -> Names? {
  columns = if order.mark == 0 {
    three_columns(line.cells[..weight_at])
  } else {
    three_as_written(line, weight_at)
  }

  row = try columns
  Names {
    mark: as_mark(row[order.mark]),
    sculpture: row[order.sculpture],
    section: row[order.section],
  }
}

// Puts back a mark that was split off a full row's first column, since "3rd Dancer, D1, Head" only
// seems to begin with one.
pub fn three_as_written(line: Line, weight_at: Size) -> List<Text>? {
  cells = line.cells[..weight_at]
  if not line.is_mark_split_off or cells.size <= 3 { return three_columns(cells) }
  three_columns(["{cells[0]} {cells[1]}"] + cells[2..])
}

// It's none unless there are just three, apart from padding.
fn three_columns(cells: [Text]) -> List<Text>? {
  row = without_padding(cells, 3)
  if row.size == 3 { row } else { none }
}

// Blank columns between a section's name and its weight only line things up.
fn without_padding(cells: [Text], fewest: Int) -> List<Text> {
  var kept: List<Text> = copy cells
  while kept.size > fewest and kept is [.., ""] { _ = kept.pop() }
  kept
}

// The mark is taken out first. If two names are left, the first is the sculpture's.
fn read_by_looks(cells: [Text], heading: Text?, earlier: [Wax]) -> Names {
  // Under a heading, a row needs no column for its sculpture, but keeps one that repeats it.
  fewest = if heading is none or cells.any(cell => repeats(cell, heading)) { 3 } else { 2 }
  var names = without_padding(cells, fewest)
  mark = if find_mark(names, heading, earlier) is some(at) { as_mark(names.remove(at)) } else { "" }

  // A sculpture keeps its column when the section's is blank.
  names_sculpture =
    names.count(name => not name.is_empty()) > 1 or (names is [first, ""] and first != "")
  names.retain(name => not name.is_empty())
  sculpture: Text = if names_sculpture { names.remove(0) } else { "" }
  Names { mark, sculpture, section: names.join(" ") }
}

// The first arm that fits wins. A row of three columns or more has one for its mark, even if that's
// blank, and it's the first unless something shows that the sculpture comes before it.
fn find_mark(cells: [Text], heading: Text?, earlier: [Wax]) -> Size? {
  is_headed = heading is not none
  match cells {
    [first, section] if is_headed and is_word_for_mark(first, section, heading, earlier) => 0
    [] | [_] | [_, _] => first_like_mark(cells)
    [_, second, ..] if repeats(second, heading) => 0
    [first, ..] if repeats(first, heading) => 1 + (first_like_mark(cells[1..]) else 0)
    [first, second, ..] if is_headed and is_likelier_mark(second, first) => 1
    else => mark_after_name(cells, earlier) else 0
  }
}

fn first_like_mark(cells: [Text]) -> Size? { cells.find_where(cell => looks_like_mark(cell)) }

// A heading has named the sculpture, so in "LFL, Left foreleg" any other word is a mark. One that's
// written like a name isn't if it's all that the row has, or if it's a sculpture from above.
fn is_word_for_mark(word: Text, section: Text, heading: Text?, earlier: [Wax]) -> Bool {
  is_sculpture =
    not looks_like_mark(word) and not looks_like_mark(section) and is_named_above(word, earlier)
  is_name = looks_like_name(word) and (section.is_empty() or is_sculpture)
  is_one_word(word) and not is_name and not repeats(word, heading)
}

// Where the mark is, if the row is plainly like "Dancer, D5, Left hand".
fn mark_after_name(cells: [Text], earlier: [Wax]) -> Size? {
  at = try first_like_mark(cells)
  is_after_name = at > 0
    and looks_like_name(cells[0])
    and (is_plainly_mark(cells[at]) or is_named_above(cells[0], earlier))
  if is_after_name { at } else { none }
}

fn repeats(cell: Str, heading: Text?) -> Bool {
  heading is some(sculpture) and is_same_name(cell, sculpture)
}

// "F1" is more like a mark than "FOX", and "LFL" is more like one than "Fox".
fn is_likelier_mark(cell: Str, other: Str) -> Bool {
  if cell.is_empty() or is_plainly_mark(other) { return false }
  is_plainly_mark(cell)
    or (not other.is_empty() and looks_like_name(other) and not looks_like_name(cell))
}

fn is_named_above(cell: Str, earlier: [Wax]) -> Bool { earlier.any(wax => wax.sculpture == cell) }

// "Dancer" and "Grey Heron" are written like names. "LFL" and "lh" aren't.
fn looks_like_name(cell: Str) -> Bool {
  not is_one_word(cell) or (cell != unicode.upper(cell) and cell != unicode.lower(cell))
}
