// Tells which of a wax row's three columns is which.
import ../rules/pour { positions }
import ./cells { is_plainly_mark }

// Each is a place among the three.
pub data ColumnOrder { mark: Int, sculpture: Int, section: Int }

// The marks are in the column that has the most plain ones, or the earliest on a tie. Of the other
// two, the sculpture comes first.
pub fn guess_order(rows: [List<Text>]) -> ColumnOrder {
  plain = positions(3).map(at => rows.count(row => is_plainly_mark(row[at])))
  if plain[0] >= max(plain[1], plain[2]) {
    ColumnOrder { mark: 0, sculpture: 1, section: 2 }
  } else if plain[1] >= plain[2] {
    ColumnOrder { sculpture: 0, mark: 1, section: 2 }
  } else {
    ColumnOrder { sculpture: 0, section: 1, mark: 2 }
  }
}
