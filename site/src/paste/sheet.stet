// What the two lists have in common. Each line that isn't blank ends up as a piece, a heading or a
// problem, so no piece is dropped unseen.
import unicode
import ../rules/weight { Unit, is_weight, is_weight_with_unit }
import ./cells { as_mark, split_line }
import ./column_order { ColumnOrder, titled_order }
import ./trouble { Trouble }

// A list as it was pasted. `unit` is for the weights that don't give their own.
pub data Sheet { text: Text = "", unit: Unit = :g }

pub data Problem { key line_number: Int, line: Text, trouble: Trouble }

pub data Listing<T> {
  pieces: List<T> = [],
  headings: List<Text> = [],
  problems: List<Problem> = [],
}

// What the lines so far say about the next. `heading` is the nearest one above it.
pub data Context { unit: Unit, heading: Text? = none, titled_order: ColumnOrder? = none }

const padding = ascii_set(" \t,;|")
const column_breaks = ascii_set("\t,;|")
const word_breaks = ascii_set(" \t,;|:.()[]\"")

// `is_heading` is asked about a line that's written like one, and gets the text before its colon.
pub fn Sheet.read<T: Owned>(
  self,
  is_heading: fn(Str) -> Bool fails Trouble,
  read_piece: fn(Str, Context, [T]) -> T fails Trouble,
) -> Listing<T> {
  var listing = Listing<T> {}, context = Context { unit: @unit }
  for index, written in @text.replace("\u{a0}", " ").lines() {
    line = without_indent(written)
    lower = line.lower_ascii()
    words = words_in(lower)
    if words.is_empty() { continue }

    {
      if as_heading(line) is some(heading) and is_heading(heading) {
        context.heading = unicode.trim(heading)
      } else if has_title_words(words) and is_mostly_titles(lower) {
        context.unit = words.filter_map(Unit.spelled).last() else @unit
        if titled_order(split_titles(lower)) is some(order) { context.titled_order = order }
      } else if not is_total(words) {
        piece = read_piece(line, context, listing.pieces)
        listing.pieces.push(piece)
        continue
      }

      listing.headings.push(line.trim())
    } catch trouble {
      listing.problems.push(Problem { line_number: index + 1, line: line.trim(), trouble })
    }
  }

  listing
}

// Tabs only indent a line that has no others. In a spreadsheet's row, they end blank columns.
fn without_indent(line: Str) -> Str {
  rest = line.trim_start()
  if line.has('\t') and not rest.has('\t') { rest } else { line }
}

// A heading ends in a colon, but so may a note, which follows a piece's weight or its column.
fn as_heading(text: Str) -> Str? {
  heading = try text.trim_chars(padding).strip_suffix(":")
  reaches_note_column = text.trim_end_chars(padding).split_in(column_breaks).size >= 5
  skips_a_column = heading.split_in(column_breaks)[1..].any(column => column.is_blank())
  if reaches_note_column or skips_a_column { return none }

  line = split_line(text)
  for at, cell in line.cells {
    is_plain_weight = is_weight_with_unit(cell) or (line.has_columns and is_weight(cell))
    if at >= 2 and is_plain_weight and not line.rest(at + 1).is_empty() { return none }
  }

  heading
}

fn words_in(text: Str) -> List<Str> {
  text.split_in(word_breaks).filter(word => not word.is_empty())
}

// With no columns, each word is a title.
fn split_titles(line: Str) -> List<List<Str>> {
  columns = line.split_in(column_breaks)
  titles = if columns.size > 1 { columns } else { words_in(line) }
  titles.map(title => words_in(title))
}

fn has_title_words(words: [Str]) -> Bool {
  words.any(word => word is "weight" | "wt" | "mass" or Unit.spelled(word) is not none)
    and words.any(word => word is "mark" | "tag" | "section" | "part" | "sculpture" | "casting")
    and not words.any(word => word.bytes.any(byte => byte.is_digit()))
}

const title_words: List<Text> = [
  "mark", "tag", "id", "no", "number", "#", "sculpture", "section", "part", "piece", "name", "wax",
  "bronze", "casting", "weight", "wt", "mass", "in", "after", "cutoff", "note", "notes",
]

// "LH, Hare, Tail section, weight to come" has titles' words, but no column that has just those.
fn is_mostly_titles(line: Str) -> Bool {
  columns = line.split_in(column_breaks).filter(column => not column.is_blank())
  titles = columns.filter(column => is_title(column))
  titles.size >= min(2, columns.size) and titles.any(title => Unit.spelled(title.trim()) is none)
}

fn is_title(column: Str) -> Bool {
  not as_mark(column.trim()).is_empty()
    and words_in(column).all(word => title_words.has(word) or Unit.spelled(word) is not none)
}

fn is_total(words: [Str]) -> Bool {
  rest = if words[0] == "grand" { words[1..] } else { words }
  rest is ["total" | "subtotal", ..]
    and rest[1..].all(word => word[0].is_digit() or Unit.spelled(word) is not none)
}
