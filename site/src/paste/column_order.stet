// Tells which of a wax row's three columns is which.
import ../rules/pour { positions }
import ./cells { is_plainly_mark }

// Each is a place among the three.
pub data ColumnOrder { mark: Int, sculpture: Int, section: Int }

// Takes the words of each title, in small letters. It's none unless they name all three.
pub fn titled_order(titles: [List<Str>]) -> ColumnOrder? {
  sculpture = try find_title(titles, ["sculpture"], [])
  mark = try find_title(titles, ["mark", "tag", "id", "no", "number", "#"], [sculpture])
  section = try find_title(titles, ["section", "part", "piece", "name"], [sculpture, mark])
  places = [mark, sculpture, section].map(at => [mark, sculpture, section].count(it => it < at))
  ColumnOrder { mark: places[0], sculpture: places[1], section: places[2] }
}

// The surest words come first. "Part no." is taken for the marks before a section is looked for.
fn find_title(titles: [List<Str>], words: [Str], taken: [Int]) -> Int? {
  for word in words {
    for at, title in titles {
      if title.has(word) and not taken.has(at) { return at }
    }
  }

  none
}

// The marks are in the column that has the most plain ones, or the earliest on a tie. Of the other
// two, the sculpture comes first.
pub fn guess_order(rows: [List<Text>]) -> ColumnOrder {
  plain = positions(3).map(at => rows.count(row => is_plainly_mark(row[at])))
  if plain[0] >= max(plain[1], plain[2]) {
    ColumnOrder { mark: 0, sculpture: 1, section: 2 }
  } else if plain[1] >= plain[2] {
    ColumnOrder { sculpture: 0, mark: 1, section: 2 }
  } else {
    ColumnOrder { sculpture: 0, section: 1, mark: 2 }
  }
}
