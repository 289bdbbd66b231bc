import ../rules/pour { Pour }
import ./bench_list { read_castings }
import ./sheet { Sheet }
import ./wax_list { read_waxes }

pub fn read_both(wax_sheet: Sheet, bench_sheet: Sheet) -> Pour {
  waxes = read_waxes(wax_sheet).pieces
  castings = read_castings(bench_sheet, waxes).pieces
  Pour(waxes, castings)
}

pub type Symbol = Int where 0 <= it <= 5

// A mark of any length, in any mix of capitals, small letters and digits.
pub data DrawnMark { first: Symbol, rest: List<Symbol> }

pub fn DrawnMark.written(self) -> Text {
  ([@first] + @rest).map(at => ["L", "F", "R", "a", "e", "Q7"][at]).join("")
}

pub table Separator | text: Str {
  comma             | ","
  spaced_comma      | ", "
  tab               | "\t"
  semicolon         | "; "
  bar               | " | "
}
