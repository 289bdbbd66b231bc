// Splits a pasted line into cells, whether it came from a spreadsheet or was typed by hand.
import csv
import ../rules/weight { Unit, after_number, is_number, is_weight, is_weight_with_unit }

const separators: List<csv.Separator> = ['\t', ';', '|']
pub const column_breaks = ascii_set("\t,;|")

// A line that has no columns is split into its words.
pub data Line {
  cells: List<Text>,
  has_columns: Bool,
  // Its first two cells were written as one column, as in "D1 Head, 212 g".
  is_mark_split_off: Bool = false,
}

pub fn split_line(written: Str) -> Line {
  text = mend_split_weights(written)
  separator = separators.first_where(it => text.has(it))
  if separator is some(it) { return Line { cells: split_at(text, it), has_columns: true } }

  var columns = split_at_commas(text)
  if columns.size > 1 and not columns[1..].any(cell => is_weight(cell)) and is_plain_csv(text) {
    columns = split_at(text, ',')
  }

  if columns.size > 1 and columns.any(cell => is_weight(cell)) {
    first = split_off_mark(columns[0])
    return Line {
      cells: first + columns[1..],
      has_columns: true,
      is_mark_split_off: first.size > 1,
    }
  }

  Line { cells: split_words(text), has_columns: false }
}

// The comma in "5 lb, 8 oz" or "2 kg, 300 g" is inside a weight, so it's taken out.
fn mend_split_weights(text: Str) -> Text {
  parts = text.split(',').list()
  var mended = "{parts[0]}"
  for at in 1..parts.size {
    is_inside = starts_with_weight_and_unit(parts[at]) and ends_in_pounds_or_kilos(parts[at - 1])
    mended.add(if is_inside { " {parts[at].trim_start()}" } else { ",{parts[at]}" })
  }

  mended
}

fn ends_in_pounds_or_kilos(text: Str) -> Bool {
  split_words(text) is [.., last]
    and is_weight(last)
    and Unit.spelled(after_number(last.trim()).trim()) is some(:lb | :kg)
}

pub fn starts_with_weight_and_unit(text: Str) -> Bool {
  split_words(text) is [first, ..] and is_weight_with_unit(first)
}

// Quotes work as they do in CSV. One that doesn't, as in `12" base`, is just a character.
fn split_at(text: Str, separator: csv.Separator) -> List<Text> {
  rows = csv.rows(text, separator) catch _ {
    return text.split(separator).list().map(cell => "{cell.trim()}")
  }

  rows.flat_map(row => row.map(cell => "{cell.trim()}"))
}

// The comma in a weight such as "1,250" isn't a separator, so it's hidden while the line is split.
fn split_at_commas(text: Str) -> List<Text> {
  hidden = "\u{1}"
  words = text.words().list().map(word => {
    bare = word.trim_end_chars(ascii_set(","))
    if is_weight(bare) { word.replace(bare, bare.replace(",", hidden)) } else { "{word}" }
  })

  split_at(words.join(" ").replace(`, "`, `,"`), ',').map(cell => cell.replace(hidden, ","))
}

// A spreadsheet puts no space after a comma, so "A1,Hare,Panel 2,340" has four columns. A line that
// begins like "A1 Head,neck" or "1,250 g" was typed.
fn is_plain_csv(text: Str) -> Bool {
  (first, some(rest)) = text.cut(',') else return false
  starts_with_word = not rest.starts_with(" ") and (is_one_word(first) or looks_like_mark(first))
  (starts_with_word or (is_full_csv_row(text) and split_off_mark(first).size == 1))
    and not is_weight(text.trim().cut(' ').0.trim_suffix(","))
}

// Outside its quotes, it has at least three commas, and no space after any.
fn is_full_csv_row(text: Str) -> Bool {
  var unquoted = ""
  for at, part in text.split('"').list() {
    if at % 2 == 0 { unquoted.add(part) }
  }

  unquoted.split(',').list().size > 3 and not unquoted.contains(", ")
}

// Whether its commas make columns, even if none holds just a weight. In a typed line such as
// "A1 Ear, left 20", the first comma comes after more words than there are commas.
pub fn has_comma_columns(text: Str) -> Bool {
  columns = split_at_commas(mend_split_weights(text))
  columns is [first, _, ..] and first.words().list().size < columns.size
}

// Its columns as they were written, even if none holds a weight.
pub fn split_columns(text: Str) -> List<Text> {
  split_at(text, separators.first_where(it => text.has(it)) else return split_at_commas(text))
}

// People leave out the comma after a mark, as in "D1 Head, 212 g".
fn split_off_mark(cell: Str) -> List<Text> {
  (first, some(rest)) = cell.cut(' ') else return [cell]
  has_digit = first.bytes.any(byte => byte.is_digit())
  is_mark = has_digit and looks_like_mark(first) and not is_number(first)
  if is_mark { [first, rest] } else { [cell] }
}

// The words of a weight stay together, as do those of "no mark". A dash between words is only a
// gap.
pub fn split_words(text: Str) -> List<Text> {
  var cells = List<Text>()
  for written in text.words() {
    word = written.trim_suffix(":")
    if not cells.is_empty() and word is "" | "-" | "–" | "—" | "=" { continue }
    longer = "{cells.last() else ""} {word}"
    if not cells.is_empty() and (is_weight(longer) or means_no_mark(longer)) {
      cells[cells.size - 1] = longer
    } else {
      cells.push(word)
    }
  }

  cells
}

const no_mark_words: List<Text> = [
  "", "-", "--", "–", "—", "?", "??", "???", "n/a", "none", "no mark", "no tag", "unmarked",
  "untagged", "illegible", "unreadable",
]

fn means_no_mark(cell: Str) -> Bool { no_mark_words.has(cell.lower_ascii()) }

pub fn as_mark(cell: Str) -> Text {
  mark = cell.trim_suffix(",")
  if means_no_mark(mark) { "" } else { mark }
}

// "D3", "H 3", "H?", "D3 + D4", "LH" and "1G" look like marks. "Head", "Leg 2" and "40g" don't.
pub fn looks_like_mark(cell: Str) -> Bool {
  if means_no_mark(cell) or is_mark_or_grams(cell) { return true }
  if is_weight_with_unit(cell) { return false }

  words = cell.words().list()
  is_short = words.size == 1 or cell.has('+') or words.all(word => word.size <= 2)
  is_initials = cell.size <= 2 and cell.bytes.all(byte => byte is 'A'..='Z')
  is_initials or (is_short and cell.bytes.any(byte => byte.is_digit() or byte == '?'))
}

pub fn is_plainly_mark(cell: Str) -> Bool { not cell.is_empty() and looks_like_mark(cell) }

// "1G" comes after "1F". Like a plain number, it's a mark or a weight according to its place.
pub fn is_mark_or_grams(cell: Str) -> Bool {
  cell.strip_suffix("G") is some(number)
    and number.size <= 2
    and number.parse_digits(10) is not none
}

pub fn is_one_word(cell: Str) -> Bool { cell.words().list().size == 1 }

fn join_filled(cells: [Text], separator: Str) -> Text {
  cells.filter(cell => not cell.is_empty()).join(separator)
}

// What's written from this cell to the end of the line.
pub fn Line.rest(self, from: Size) -> Text {
  join_filled(@cells[from..], if @has_columns { ", " } else { " " })
}
