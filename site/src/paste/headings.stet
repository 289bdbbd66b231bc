// A heading ends in a colon, but so may a piece's note.
import ../rules/weight { is_weight, is_weight_with_unit }
import ./cells { column_breaks, split_line }

// What the colon ends, in a line that's written like a heading. Each list has its own way to tell.
pub type Colon = ends_heading | ends_piece | unclear

const padding = ascii_set(" \t,;|")

// The text before a line's last colon. It's none if that plainly ends a note, which follows a
// piece's weight or its column.
pub fn as_heading(text: Str) -> Str? {
  heading = try text.trim_chars(padding).strip_suffix(":")
  reaches_note_column = text.trim_end_chars(padding).split_in(column_breaks).size >= 5
  skips_a_column = heading.split_in(column_breaks)[1..].any(column => column.is_blank())
  if reaches_note_column or skips_a_column { return none }

  line = split_line(text)
  for at, cell in line.cells {
    is_plain_weight = is_weight_with_unit(cell) or (line.has_columns and is_weight(cell))
    if at >= 2 and is_plain_weight and not line.rest(at + 1).is_empty() { return none }
  }

  heading
}
