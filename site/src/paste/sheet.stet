// What the two lists have in common. Each line that isn't blank ends up as a piece, a heading or a
// problem, so no piece is dropped unseen.
import unicode
import ../rules/weight { Unit, is_weight, is_weight_with_unit }
import ./cells { column_breaks, split_line }
import ./column_order { ColumnOrder }
import ./titles { is_total, read_titles, words_in }
import ./trouble { Trouble }

// A list as it was pasted. `unit` is for the weights that don't give their own.
pub data Sheet { text: Text = "", unit: Unit = :g }

pub data Problem { key line_number: Int, line: Text, trouble: Trouble }

pub data Listing<T> {
  pieces: List<T> = [],
  headings: List<Text> = [],
  problems: List<Problem> = [],
}

// What the lines so far say about the next. `heading` is the nearest one above it.
pub data Context { unit: Unit, heading: Text? = none, titled_order: ColumnOrder? = none }

const padding = ascii_set(" \t,;|")

// `is_heading` is asked about a line that's written like one, and gets the text before its colon.
pub fn Sheet.read<T: Owned>(
  self,
  is_heading: fn(Str) -> Bool fails Trouble,
  read_piece: fn(Str, Context, [T]) -> T fails Trouble,
) -> Listing<T> {
  var listing = Listing<T> {}, context = Context { unit: @unit }
  for index, written in @text.replace("\u{a0}", " ").lines() {
    line = without_indent(written)
    lower = line.lower_ascii()
    words = words_in(lower)
    if words.is_empty() { continue }

    {
      if as_heading(line) is some(heading) and is_heading(heading) {
        context.heading = unicode.trim(heading)
      } else if read_titles(lower, words) is some(titles) {
        context.unit = titles.unit else @unit
        if titles.order is some(order) { context.titled_order = order }
      } else if not is_total(words) {
        piece = read_piece(line, context, listing.pieces)
        listing.pieces.push(piece)
        continue
      }

      listing.headings.push(line.trim())
    } catch trouble {
      listing.problems.push(Problem { line_number: index + 1, line: line.trim(), trouble })
    }
  }

  listing
}

// Tabs only indent a line that has no others. In a spreadsheet's row, they end blank columns.
fn without_indent(line: Str) -> Str {
  rest = line.trim_start()
  if line.has('\t') and not rest.has('\t') { rest } else { line }
}

// A heading ends in a colon, but so may a note, which follows a piece's weight or its column.
fn as_heading(text: Str) -> Str? {
  heading = try text.trim_chars(padding).strip_suffix(":")
  reaches_note_column = text.trim_end_chars(padding).split_in(column_breaks).size >= 5
  skips_a_column = heading.split_in(column_breaks)[1..].any(column => column.is_blank())
  if reaches_note_column or skips_a_column { return none }

  line = split_line(text)
  for at, cell in line.cells {
    is_plain_weight = is_weight_with_unit(cell) or (line.has_columns and is_weight(cell))
    if at >= 2 and is_plain_weight and not line.rest(at + 1).is_empty() { return none }
  }

  heading
}
