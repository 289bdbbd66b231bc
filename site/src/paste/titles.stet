// The lines that speak of a list's columns, which are its titles and its totals. Each function here
// takes text in small letters.
import ../rules/weight { Unit }
import ./cells { as_mark, column_breaks }
import ./column_order { ColumnOrder }

// The words that each column's title may have, with the surest first. The weak ones aren't enough
// to show that a line is titles.
table Title | strong: List<Text>       | weak: List<Text> {
  mark      | ["mark", "tag"]          | ["id", "no", "number", "#"]
  sculpture | ["sculpture"]            | []
  section   | ["section", "part"]      | ["piece", "name"]
  casting   | ["casting"]              | ["wax", "bronze"]
  weight    | ["weight", "wt", "mass"] | ["in", "after", "cutoff"]
  note      | []                       | ["note", "notes"]
}

// What a line of titles says about the rows below it.
pub data Titles { unit: Unit?, order: ColumnOrder? }

pub fn read_titles(line: Str, words: [Str]) -> Titles? {
  if not has_title_words(words) or not is_mostly_titles(line) { return none }
  Titles { unit: words.filter_map(Unit.spelled).last(), order: titled_order(split_titles(line)) }
}

pub fn is_total(words: [Str]) -> Bool {
  rest = if words[0] == "grand" { words[1..] } else { words }
  rest is ["total" | "subtotal", ..]
    and rest[1..].all(word => word[0].is_digit() or Unit.spelled(word) is not none)
}

const word_breaks = ascii_set(" \t,;|:.()[]\"")

pub fn words_in(text: Str) -> List<Str> {
  text.split_in(word_breaks).filter(word => not word.is_empty())
}

// It names the weight and another column, and has no figures.
fn has_title_words(words: [Str]) -> Bool {
  not words.any(word => word.bytes.any(byte => byte.is_digit()))
    and words.any(word => Title.weight.strong.has(word) or Unit.spelled(word) is not none)
    and words.any(word => Title.all.any(title => title != :weight and title.strong.has(word)))
}

// "LH, Hare, Tail section, weight to come" has titles' words, but no column that has just those.
fn is_mostly_titles(line: Str) -> Bool {
  columns = line.split_in(column_breaks).filter(column => not column.is_blank())
  titles = columns.filter(column => is_title(column))
  titles.size >= min(2, columns.size) and titles.any(title => Unit.spelled(title.trim()) is none)
}

fn is_title(column: Str) -> Bool {
  not as_mark(column.trim()).is_empty() and words_in(column).all(word => is_title_word(word))
}

fn is_title_word(word: Str) -> Bool {
  Title.all.any(title => title.strong.has(word) or title.weak.has(word))
    or Unit.spelled(word) is not none
}

// With no columns, each word is a title.
fn split_titles(line: Str) -> List<List<Str>> {
  columns = line.split_in(column_breaks)
  titles = if columns.size > 1 { columns } else { words_in(line) }
  titles.map(title => words_in(title))
}

// It's none unless they name all three. "Part no." is taken for the marks before a section is
// looked for.
fn titled_order(titles: [List<Str>]) -> ColumnOrder? {
  sculpture = try find_title(titles, :sculpture, [])
  mark = try find_title(titles, :mark, [sculpture])
  section = try find_title(titles, :section, [sculpture, mark])
  places = [mark, sculpture, section].map(at => [mark, sculpture, section].count(it => it < at))
  ColumnOrder { mark: places[0], sculpture: places[1], section: places[2] }
}

fn find_title(titles: [List<Str>], wanted: Title, taken: [Int]) -> Int? {
  for word in wanted.strong + wanted.weak {
    for at, title in titles {
      if title.has(word) and not taken.has(at) { return at }
    }
  }

  none
}
