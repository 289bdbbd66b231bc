// What the two lists have in common. Each line that isn't blank ends up as a piece, a heading or a
// problem, so no piece is dropped unseen.
import unicode
import ../rules/weight { Unit }
import ./column_order { ColumnOrder }
import ./headings { Colon, as_heading }
import ./titles { Titles, is_total, read_titles, words_in }
import ./trouble { Trouble }

// A list as it was pasted. `unit` is for the weights that don't give their own.
pub data Sheet { text: Text = "", unit: Unit = :g }

pub data Problem { key line_number: Int, line: Text, trouble: Trouble }

pub data Listing<T> {
  pieces: List<T> = [],
  headings: List<Text> = [],
  problems: List<Problem> = [],
}

// What the lines so far say about the next. `heading` is the nearest one above it.
pub data Context { unit: Unit, heading: Text? = none, titled_order: ColumnOrder? = none }

// A line that should be a piece.
pub data Row { line_number: Int, text: Text, context: Context }

// A list whose rows have been told from its headings, titles and totals, but not yet read.
pub data Outline { rows: List<Row> = [], headings: List<Text> = [], problems: List<Problem> = [] }

// `judge_colon` gets the text before the colon of each line that's written like a heading.
pub fn Sheet.outline(self, judge_colon: fn(Str) -> Colon) -> Outline {
  var outline = Outline {}, context = Context { unit: @unit }
  for index, written in @text.replace("\u{a0}", " ").lines() {
    (line_number, line) = (index + 1, without_indent(written))
    match kind_of(line, judge_colon) {
      :blank => {}
      :heading(name) => {
        context.heading = name
        outline.headings.push(line.trim())
      }
      :titles(titles) => {
        context.unit = titles.unit else @unit
        if titles.order is some(order) { context.titled_order = order }
        outline.headings.push(line.trim())
      }
      :total => outline.headings.push(line.trim())
      :row => outline.rows.push(Row { line_number, text: line, context })
      :refused(trouble) =>
        outline.problems.push(Problem { line_number, line: line.trim(), trouble })
    }
  }

  outline
}

// `read_piece` also gets the pieces above the row.
pub fn Outline.read<T: Owned>(
  take self,
  read_piece: fn(Str, Context, [T]) -> T fails Trouble,
) -> Listing<T> {
  Outline { rows, headings, problems } = take self
  var listing = Listing<T> { headings, problems }
  for row in rows {
    piece = read_piece(row.text, row.context, listing.pieces) catch trouble {
      listing.problems.push(Problem {
        line_number: row.line_number,
        line: row.text.trim(),
        trouble,
      })

      continue
    }

    listing.pieces.push(piece)
  }

  listing.problems.sort_by(it => it.line_number)
  listing
}

type Kind = blank | heading(Text) | titles(Titles) | total | row | refused(Trouble)

fn kind_of(line: Str, judge_colon: fn(Str) -> Colon) -> Kind {
  lower = line.lower_ascii()
  words = words_in(lower)
  if words.is_empty() { return :blank }

  if as_heading(line) is some(name) {
    match judge_colon(name) {
      :ends_heading => return :heading(unicode.trim(name))
      :unclear => return :refused(:weight_in_heading)
      :ends_piece => {}
    }
  }

  if read_titles(lower, words) is some(titles) { return :titles(titles) }
  if is_total(words) { :total } else { :row }
}

// Tabs only indent a line that has no others. In a spreadsheet's row, they end blank columns.
fn without_indent(line: Str) -> Str {
  rest = line.trim_start()
  if line.has('\t') and not rest.has('\t') { rest } else { line }
}
