import ./cells { as_mark }

fn described(text: Str) -> List<Text> {
  read_waxes(Sheet { text }).pieces
    .map(it => "{it.mark}/{it.sculpture}/{it.section}/{it.weight / 1000}/{it.note}")
}

fn troubles(text: Str) -> List<(Int, Trouble)> {
  read_waxes(Sheet { text }).problems.map(it => (it.line_number, it.trouble))
}

test "a wax is read however its line is laid out" {
  text = each(
    "D5\tDancer\tLeft hand\t1,250",
    "D5, Dancer, Left hand, 1,250 g",
    "Dancer:\nD5 Left hand, 1250",
    "Dancer:\nD5: Left hand - 1250g",
    "D5,Dancer,Left hand,1250",
    `"D5","Dancer","Left hand","1,250"`,
    "Dancer; D5; Left hand; 1,25 kg\r\n",
    "Dancer:\n  D5 Left hand 1.25\u{a0}kg",
    "Mark | Sculpture | Section | Weight (kg)\nD5 | Dancer | Left hand | 1.25",
  )
  expect described(text) == ["D5/Dancer/Left hand/1250/"] and troubles(text).is_empty()
}

test "a line may leave out its mark, its sculpture or its section" {
  expect described("Panel 2 340\nHare, Ear, 20, patched\nH2\t\tTail\t15\n7 90\nUrn:\nLid 55") == [
    "/Untitled/Panel 2/340/",
    "/Hare/Ear/20/patched",
    "H2/Hare/Tail/15/",
    "7/Hare/Section 7/90/",
    "/Urn/Lid/55/",
  ]
}

test "a first column names a sculpture if it has no heading above it, or repeats the heading" {
  expect described("Fox, Head, 300\nHare:\nHare, Ear, 20\nHARE, Tail, 15")
    == ["/Fox/Head/300/", "/Hare/Ear/20/", "/HARE/Tail/15/"]
}

test "under a heading, a word is only a mark if it has the first of two columns to itself" {
  text = "Hare:\nLFL Left foreleg 60\nHead\t\t100\nGrey Heron, Neck, 165"
  expect described(text) == ["/Hare/LFL Left foreleg/60/", "/Hare/Head/100/"]
  expect troubles(text) == [(4, :other_sculpture("Grey Heron", "Hare"))]
}

test "another sculpture's line is refused, and those after it stay with the heading" {
  text = "Hare:\nF1, Fox, Head, 300\nF2,, Body, 900\nBrush 80\nF4 70\nA1 Left ear 20"
  expect described(text)
    == ["F2/Hare/Body/900/", "/Hare/Brush/80/", "F4/Hare/Section F4/70/", "A1/Hare/Left ear/20/"]
  expect troubles(text) == [(2, :other_sculpture("Fox", "Hare"))]
}

test "a refused line says which sculpture it names" {
  (line, named) = each(
    ("A1 Ear, left, 20", "Ear"),
    ("F1, Fox, Head, , 300", "Fox"),
    ("F1, Fox, Hare, 300", "Fox"),
    ("FOX\tF1\tHead\t300", "FOX"),
    ("Fox\tLFL\tLeft foreleg\t60", "Fox"),
    ("Urn\t\tFoot\t300", "Urn"),
    ("Urn, Foot, 300", "Urn"),
  )
  expect troubles("Urn:\nU1 Lid 55\nHare:\n{line}") == [(4, :other_sculpture(named, "Hare"))]
}

test "a row may repeat its heading before its mark, or leave that column blank" {
  expect described(
    "Hare:\nHARE\tA1\tHead\t100\nHare\tLFL\tLeg\t60\nhare\t\tEar\t20\n\tA2\tBody\t500"
  ) == ["A1/HARE/Head/100/", "LFL/Hare/Leg/60/", "/hare/Ear/20/", "A2/Hare/Body/500/"]
}

test "quotes may protect a comma or stand for inches" {
  expect described(`M1, "Mother, seated", Head, 90`) == ["M1/Mother, seated/Head/90/"]
  expect described("Hare:\nA1, \"Ear, left\", 20") == ["A1/Hare/Ear, left/20/"]
  expect described(`M2, Mother, 12" base, 400`) == [`M2/Mother/12" base/400/`]
}

test "headings and totals aren't pieces, but a sculpture may be called Total" {
  text = "Mark, Part, Wt\nTotal Eclipse, Disc, 80\nUrn:\nU1 Lid 55\n,,,\nTotal: 55 g"
  expect described(text) == ["/Total Eclipse/Disc/80/", "U1/Urn/Lid/55/"]
  expect read_waxes(Sheet { text }).headings == ["Mark, Part, Wt", "Urn:", "Total: 55 g"]
}

test "a line that can't be read is reported" {
  expect troubles("D1, Head\n\nD2, Arm, 212, 1\n340\nD3, Leg, 0")
    == [(1, :no_weight), (3, :two_weights), (4, :no_name), (5, :no_weight)]
}

test "a number in a note isn't taken for the weight" {
  text = each("H4 Left wing 410 thin in 2 places", "A2 Body 500 edition 3")
  expect troubles(text) == [(1, :two_weights)]
}

test "a number may be a mark, or end a name" {
  expect described("A1 Panel 2 340\n7 Head 90")
    == ["A1/Untitled/Panel 2/340/", "7/Untitled/Head/90/"]
}

table Word  | written: Str | is_number: Bool {
  thin      | "thin"       | false
  second    | "2nd"        | false
  two       | "2"          | true
  zero      | "0"          | true
  bracketed | "(3)"        | true
}

type Phrase = List<Word> where it.size <= 3

fn spaced(phrase: Phrase) -> Text { phrase.map(word => " {word.written}").join("") }

test "a typed line gets the weight that she meant, or is refused until that has a unit" (
  name: Phrase,
  note: Phrase,
) {
  mark = each("", "H4", "7")
  (before, after) = ("{mark} Wing{spaced(name)}", spaced(note))
  meant = "{mark}/Untitled/Wing{spaced(name)}/410/{after.trim()}"
  expect described("{before} 410 g{after}") == [meant]

  text = "{before} 410{after}"
  other_numbers = (name + note).count(word => word.is_number)
  ends_in_two_numbers = match note {
    [] => name is [.., last] and last.is_number
    [only] => only.is_number
    else => false
  }

  if other_numbers > 1 or (other_numbers == 1 and not ends_in_two_numbers) {
    expect troubles(text) == [(1, :two_weights)]
  } else if note == [:two] {
    // This is the limit that README.md gives: "Wing 410 2" is just like "Panel 2 340".
    expect described(text) == ["{mark}/Untitled/Wing{spaced(name)} 410/2/"]
  } else {
    expect described(text) == [meant]
  }
}

test "every line is accounted for" (endings: List<Text>) {
  lines = endings.map(ending => "D1 {ending.replace("\n", " ")}")
  listing = read_waxes(Sheet { text: lines.join("\n") })
  expect listing.pieces.size + listing.headings.size + listing.problems.size == lines.size
}

test "a blank column doesn't move a wax to another sculpture" {
  text = "F1, Fox, Head, 9\nD2, Dancer, , 38\nLFL, , Leg, 60\nRFL, Hare, , 61\n, Urn, , 70"
  expect described(text) == [
    "F1/Fox/Head/9/",
    "D2/Dancer/Section D2/38/",
    "LFL/Dancer/Leg/60/",
    "RFL/Hare/Section RFL/61/",
    "/Urn/Urn/70/",
  ]
}

test "rows all take one order, with the marks in the earliest column that has the most" {
  expect described("A1, Urn, Lid, 9\nURN, Hebe, , 50\nBase, R2, Rock, 400\nLFL, Hare, P2, 60")
    == ["A1/Urn/Lid/9/", "URN/Hebe/Section URN/50/", "Base/R2/Rock/400/", "LFL/Hare/P2/60/"]
  expect described("Hare, A1, Head, 90\nGrey Heron, Neck, H2, 165\nHare, , Ear, 20")
    == ["A1/Hare/Head/90/", "Neck/Grey Heron/H2/165/", "/Hare/Ear/20/"]
  expect described("Grey Heron, Neck, H2, 165") == ["H2/Grey Heron/Neck/165/"]
  expect described("Hare, no mark, Ear, 20") == ["/Hare/Ear/20/"]
  expect described("3rd Dancer,D1,Head,90\nHARE,A1,Head,,100")
    == ["D1/3rd Dancer/Head/90/", "A1/HARE/Head/100/"]
}

test "the guess has the limits that README.md gives" {
  expect described("2041\tA1\tHead\t100\n2041\tA2\tBody\t500")
    == ["2041/A1/Head/100/", "2041/A2/Body/500/"]
  expect described("Hare, LFL, Left foreleg, 60") == ["Hare/LFL/Left foreleg/60/"]
  expect described("LFL, Hare, P2, 60") == ["P2/LFL/Hare/60/"]
}

test "rows under a heading or titles have no say in the guess, and nor do two titles" {
  between = each("Fox:", "Mark Sculpture Section Weight")
  text = "Mark, Part, Wt\nHARE, A1, Ear, 20\n{between}\nF1, Fox, Head, 300\nF2, Fox, Body, 900"
  expect described(text) == ["A1/HARE/Ear/20/", "F1/Fox/Head/300/", "F2/Fox/Body/900/"]
}

test "under a heading, titles explain a row that would seem to name another sculpture" {
  text = "Mark Section Sculpture Wt\nHare:\nA1, Head, Hare, 9\nA2, Hare, Ear, 2\nF1, Head, Fox, 8"
  expect described(text) == ["A1/Hare/Head/9/", "A2/Hare/Ear/2/"]
  expect troubles(text) == [(5, :other_sculpture("Fox", "Hare"))]
}

test "in a CSV row, a number that ends a name isn't the weight's thousands" {
  expect described("A1,Hare,Panel 2,340") == ["A1/Hare/Panel 2/340/"]
  expect described("Mother and Child,A1,Panel 2,340") == ["A1/Mother and Child/Panel 2/340/"]
  expect described("Grey Heron,,Panel 2,1 g\nHare,A1,Head,9")[0] == "/Grey Heron/Panel 2/1/"
  expect described("A1,Hare,Head,100,was 1,250") == ["A1/Hare/Head/100/was 1,250"]
  expect described("A1 Head 1,250 g") == ["A1/Untitled/Head/1250/"]
  expect described("A1 Head,neck 1,250 g") == ["A1/Untitled/Head,neck/1250/"]
}

test "a CSV row that reads like a typed one needs quotes" {
  expect described("Head,100,was 1,250 g") == ["/Untitled/Head/100/was 1,250 g"]
  expect described("Hare,7,Panel 2,340 g") == ["/Untitled/Hare/7/Panel 2,340 g"]
  expect described(`Hare,7,"Panel 2",340 g`) == ["7/Hare/Panel 2/340/"]
  expect troubles("A1 Head,neck,ears 1,250 g\n3rd Dancer,D1,Panel 2,340")
    == [(1, :crowded_weight), (2, :crowded_weight)]
  expect described(`3rd Dancer,D1,"Panel 2",340`) == ["D1/3rd Dancer/Panel 2/340/"]
}

test "a row whose note ends in a colon isn't a heading" {
  expect described("A1, Hare, Head, 100, to do:") == ["A1/Hare/Head/100/to do:"]
  expect described("A1 Head 100 g to do:") == ["A1/Untitled/Head/100/to do"]
  heading = each("Hare 2 of 8", "Grey Heron 2 of 8", "Hare, bronze, 1984")
  expect described("{heading}:\nA1 Head 100") == ["A1/{heading}/Head/100/"]
  expect troubles("Hare, 1984, bronze:") == [(1, :weight_in_heading)]
}

const separators: List<Text> = [",", ", ", "\t", ";", "; ", "|", " | "]
const marks: List<Text> = ["D2", "7", "h-3", "H 3", "LH", "lh", "LFL", "BASE", "Base"]

const titles: List<Text> = [
  "Hare", "Grey Heron", "Hare 1/8", "Opus 7", "R2", "Éva", "Mother, seated",
]

const sections: List<Text> = ["Head", "Left hand", "Panel 2", "P2", "LH", "2nd leg"]
const notes: List<Text> = ["patched", "thin in 2 places", "to do:"]

type Grams = Int where 1 <= it <= 20_000
type Scale = bare | grams | tenths | kilograms

// Each u8 picks a cell from one of the lists above, and none leaves it blank.
data Row {
  mark: u8?,
  sculpture: u8?,
  section: u8?,
  grams: Grams = 340,
  scale: Scale = :bare,
  note: u8? = none,
  has_note_column: Bool = false,
}

// A short row has no column for its sculpture, so it needs a heading somewhere above it.
type DrawnLine = full(Row) | short(Row) | heading(u8, Bool) | blank
type DrawnLines = List<DrawnLine> where it.size <= 8

fn pick(cells: [Text], drawn: u8?) -> Text { cells[Int(drawn else return "") % cells.size] }

fn all_picks(cells: [Text]) -> List<u8?> {
  List.filled_by(cells.size + 1, at => if at < cells.size { u8.of(at) } else { none })
}

fn Row.weight(self) -> (Text, Int) {
  match @scale {
    :bare => ("{@grams}", @grams * 1000)
    :grams => ("{@grams} g", @grams * 1000)
    :tenths => ("{@grams}.5", @grams * 1000 + 500)
    :kilograms => ("{@grams / 1000}.{(@grams % 1000).zero_pad(3)}kg", @grams * 1000)
  }
}

// The text of a list, and what README.md says that it means.
data Written {
  separator: Text,
  lines: List<Text> = [],
  waxes: List<Wax> = [],
  refused: List<(Int, Trouble)> = [],
  heading: Text? = none,
  has_titles: Bool = false,
  sculpture_above: Text = "Untitled",
}

fn Written.add_line(edit self, cells: [Text]) {
  quoted = cells.map(cell => if cell.contains(@separator) { "\"{cell}\"" } else { "{cell}" })
  @lines.push(quoted.join(@separator))
}

// A spreadsheet pads a heading with blank columns.
fn Written.add_heading(edit self, name: Text, is_padded: Bool) {
  @lines.push("{name}:{@separator.repeat(if is_padded { 3 } else { 0 })}")
  @heading = name
  @sculpture_above = name
}

fn Written.add_row(edit self, row: Row, is_short: Bool) {
  // Rows that have neither a heading nor titles have a test of their own, below.
  if @heading is none and not @has_titles {
    @add_line(["Mark", "Sculpture", "Section", "Weight"])
    @has_titles = true
  }

  var mark = pick(marks, row.mark), section = pick(sections, row.section)
  var sculpture: Text = if is_short { "" } else { pick(titles, row.sculpture) }
  (reading, weight) = row.weight()
  note = pick(notes, row.note)

  var cells: List<Text> = [mark, sculpture, section, reading]
  if is_short { _ = cells.remove(1) }
  if row.has_note_column or note != "" { cells.push(note) }
  @add_line(cells)

  if mark == "" and sculpture == "" and section == "" {
    @refused.push((@lines.size, :no_name))
    return
  }

  // Under a heading, a blank before the weight makes it a short row.
  var has_two_columns = is_short
  if @heading is some(heading) and section == "" and sculpture != heading {
    (sculpture, section, has_two_columns) = ("", sculpture, true)
  }

  // These are the limits that README.md gives for a name and a mark that are written like each
  // other.
  if @heading is some(heading) {
    names_another = sculpture != "" and sculpture != heading
    is_unexplained = names_another and not @has_titles
    if names_another and sculpture == "R2" and mark == "" {
      (mark, sculpture) = ("R2", "")
    } else if mark == "Base" and has_two_columns and section == "" {
      (mark, section) = ("", "Base")
    } else if is_unexplained and sculpture == "R2" and mark is "lh" | "LFL" | "BASE" | "Base" {
      sculpture = mark
    } else if is_unexplained and mark == "Base" and section is "P2" | "LH" {
      sculpture = mark
    }

    if sculpture != "" and sculpture != heading {
      @refused.push((@lines.size, :other_sculpture(sculpture, heading)))
      return
    }
  }

  if sculpture != "" { @sculpture_above = sculpture }

  name: Text = if section != "" {
    section
  } else if mark != "" {
    "Section {mark}"
  } else {
    sculpture
  }

  @waxes.push(Wax { mark, sculpture: @sculpture_above, section: name, weight, note })
}

test "rows come back as the same waxes, with any separator and any blank columns" (
  lines: DrawnLines,
) {
  set_time_limit(120s)
  var written = Written { separator: separators[each(0..separators.size)] }
  for line in lines {
    match line {
      :full(row) => written.add_row(row, false)
      :short(row) => written.add_row(row, written.heading is not none)
      :heading(drawn, is_padded) => written.add_heading(pick(titles, drawn), is_padded)
      :blank => written.add_line(["", "", "", ""])
    }
  }

  written.expect_to_read_back()
}

test "so does each mix of mark, sculpture and section, after another sculpture's row" {
  set_time_limit(120s)
  separator = separators[each(0..separators.size)]
  mark = all_picks(marks)[each(0..=marks.size)]
  for sculpture in all_picks(titles) {
    for section in all_picks(sections) {
      for starts_with_rows in [false, true] {
        var written = Written { separator }
        row = Row { mark, sculpture, section }
        if starts_with_rows {
          written.add_row(Row { mark: 0, sculpture: 1, section: 0 }, false)
          written.add_row(row, false)
        }

        written.add_heading("Hare", true)
        for is_short in [false, true] { written.add_row(row, is_short) }
        written.expect_to_read_back()
      }
    }
  }
}

fn Written.expect_to_read_back(self) {
  listing = read_waxes(Sheet { text: @lines.join("\n") })
  expect listing.pieces == @waxes
  expect listing.problems.map(it => (it.line_number, it.trouble)) == @refused
}

test "a row whose weight can't be read isn't given to the sculpture above" {
  row = each("A1, Hare, Head, 100 (est)", "A1, Hare, Panel 2, to come")
  expect described("F1, Fox, Head, 9\n{row}") == ["F1/Fox/Head/9/"]
}

test "a row is refused unless its weight's column has just a weight" (row: Row) {
  (mark, sculpture) = (pick(marks, row.mark), pick(titles, row.sculpture else 0))
  reading = each("", "to come", "about {row.grams}", "{row.grams} (est)", "{row.grams} g patched")
  for separator in separators {
    var written = Written { separator }
    written.add_line([mark, sculpture, pick(sections, row.section), reading, pick(notes, row.note)])
    listing = read_waxes(Sheet { text: "Fox:\n{written.lines[0]}" })
    expect listing.problems.map(it => it.line_number) == [2]
  }
}

test "a wax that hasn't been weighed isn't a row of column titles" {
  expect troubles("LH, Hare, Tail section, weight to come") == [(1, :no_weight)]
}

test "a row with no weight is refused, even if it has words that titles have" {
  (mark, section) = (each("", "LH", "G", "no mark"), each("Tail section", "Lower part", "Ear tag"))
  cells: List<Text> = [mark, "Hare", section, each("", "g", "weight to come", "wt unknown")]
  for separator in [",", ", ", "\t", " "] {
    expect troubles(cells.join(separator)) == [(1, :no_weight)]
  }
}

test "column titles are passed over, and give the unit" {
  line = each(
    "Mark Section Weight in kg",
    "Tag no.,Piece,Part name,Finished weight (kg),Checked by",
    "Wax ID\tSculpture name\tSection\tMass [kg]",
    "mark; kg",
    "Mark, Weight after cutoff (kg)",
  )
  expect described("{line}\nA1, Hare, Head, 2") == ["A1/Hare/Head/2000/"]
  expect troubles(line) == []
}

test "a comma in a section's name doesn't make a sculpture" {
  expect described("Hare:\nA2 Body 500\nA1 Ear, left, 20") == ["A2/Hare/Body/500/"]
}

test "nor does a blank column before its weight" {
  expect described("Hare:\nA2\tBody\t\t500") == ["A2/Hare/Body/500/"]
}

test "under a heading, blank columns before the weight only line things up" (row: Row) {
  (mark, section) = (pick(marks, row.mark), pick(sections, row.section else 0))
  (reading, weight) = row.weight()
  starts: List<List<Text>> = [[mark, section], [mark, "", section], [mark, "Urn", section]]
  for separator in separators {
    var written = Written { separator }
    written.add_heading("Urn", false)
    for start in starts {
      for blanks in 0..=3 {
        written.add_line(start + List.filled(blanks, "") + [reading])
        written.waxes.push(Wax { mark, sculpture: "Urn", section, weight })
      }
    }

    written.expect_to_read_back()
  }
}

test "a spreadsheet may have its sculptures first" {
  text = "HARE\t\tEar\t20\nHARE\tA1\tHead\t100\nHARE\tLFL\tLeft foreleg\t60\n\tA2\tBody\t500"
  expect described(text)
    == ["/HARE/Ear/20/", "A1/HARE/Head/100/", "LFL/HARE/Left foreleg/60/", "A2/HARE/Body/500/"]
}

test "titles give the columns' order" {
  expect described("Sculpture\tMark\tSection\tWeight\n2041\tA1\tHead\t100\n2041\tA2\tBody\t500")
    == ["A1/2041/Head/100/", "A2/2041/Body/500/"]
}

// Each gives the places, in a row, of its mark, sculpture and section.
const guessable_orders: List<[Int; 3]> = [[0, 1, 2], [1, 0, 2], [2, 0, 1]]
const other_orders: List<[Int; 3]> = [[0, 2, 1], [1, 2, 0], [2, 1, 0]]

type Rows = List<Row> where it.size <= 6

fn arranged(cells: [Text], order: [Int; 3]) -> List<Text> {
  var row: List<Text> = copy cells
  for from, to in order { row[to] = cells[from] }
  row
}

fn Written.add_rows(edit self, rows: [Row], order: [Int; 3]) {
  for row in rows {
    (mark, sculpture) = (pick(marks, row.mark), pick(titles, row.sculpture))
    section = pick(sections, row.section else 0)
    cells = arranged([mark, sculpture, section, "{row.grams} g"], order)

    // README.md asks for quotes in a CSV row that could be read another way.
    is_doubtful = (mark == "7" and order[0] == 1) or (section == "2nd leg" and order[2] == 0)
    if @separator == "," and is_doubtful {
      @lines.push(cells.map(cell => "\"{cell}\"").join(","))
    } else {
      @add_line(cells)
    }

    if sculpture != "" { @sculpture_above = sculpture }
    @waxes.push(Wax { mark, sculpture: @sculpture_above, section, weight: row.grams * 1000 })
  }
}

test "rows come back in whatever order the nearest titles above them give" (rows: Rows, gap: u8) {
  set_time_limit(120s)
  words: List<Text> = each(
    ["Mark", "Sculpture", "Section", "Weight"],
    ["Part no.", "Sculpture name", "Part name", "Wt (g)"],
    ["TAG", "Sculpture ID", "Piece", "Mass", "Notes"],
  )
  var written = Written { separator: pick(separators, gap) }
  for order in other_orders + guessable_orders {
    written.add_line(arranged(words, order))
    written.add_rows(rows, order)
  }

  written.expect_to_read_back()
}

test "with no titles, rows come back if the marks' column has the most plain marks" (
  rows: Rows,
  gap: u8,
) {
  order = guessable_orders[each(0..3)]
  plain = [
    rows.count(row => pick(marks, row.mark) is "D2" | "7" | "h-3" | "H 3" | "LH"),
    rows.count(row => pick(titles, row.sculpture) == "R2"),
    rows.count(row => pick(sections, row.section) is "P2" | "LH"),
  ]
  for rival in [1, 2] {
    if (plain[rival], -order[rival]) > (plain[0], -order[0]) { return }
  }

  var written = Written { separator: pick(separators, gap) }
  written.add_rows(rows, order)
  written.expect_to_read_back()
}

test "a wax that ends in a colon doesn't vanish as a heading" {
  expect troubles("Hare:\nA2 Body 500\nHead, 100 g, to do:") == [(3, :weight_in_heading)]
}

test "a wax on its heading's line doesn't go to the sculpture above" {
  expect troubles("Hare:\nA2 Body 500\nDancer: D1 Head 212") == [(3, :stray_colon)]
}

test "a weighed wax that ends in a colon is a section of its sculpture, or is refused" (row: Row) {
  set_time_limit(120s)
  (section, reading) = (pick(sections, row.section else 0), row.weight().0)
  for gap in separators {
    var lines: List<Text> = ["{section}{gap}{reading}{gap}to do:"]
    if row.scale is :grams | :kilograms {
      for written in [" {reading}", "{gap}{reading}", " ({reading})", ":{reading}"] {
        for end in [":", " to do:", "{gap}to do:{gap}"] { lines.push("{section}{written}{end}") }
      }
    }

    for line in lines {
      listing = read_waxes(Sheet { text: "Urn:\n{line}" })
      expect (line, listing.headings) == (line, ["Urn:"])
      expect listing.problems.size + listing.pieces.count(it => it.sculpture == "Urn") == 1
    }
  }
}

test "a heading may have a number that has no unit, and isn't between two columns" (number: Grams) {
  endings = [
    " {number}",
    " {number}/8",
    ", {number}",
    "\t{number}",
    " {number} of 8, bronze",
    " 1G",
  ]
  padding = each("", ",,,")
  for heading in endings.map(it => "Hare{it}") + ["{number}, Hare"] {
    expect described("{heading}:{padding}\nA1 Head 100") == ["A1/{heading}/Head/100/"]
  }
}

test "before its weight, a typed line may only have a colon after its mark or its name" {
  (mark, reading) = (each("", "A1", "LH", "no mark"), each("20", "- 20 g"))
  (after_mark, inside, after_name) =
    (each(" ", ": ", " : "), each(" ", ": ", " : ", ":"), each(" ", ": ", " : "))
  (start, end) = (each("", "Dancer: ", "Dancer:"), each("", " to do: chase"))
  marked = if mark == "" { "" } else { "{mark}{after_mark}" }
  text = "Hare:\n{start}{marked}Left{inside}ear{after_name}{reading}{end}"
  if start == "" and inside == " " {
    expect described(text) == ["{as_mark(mark)}/Hare/Left ear/20/{end.replace(":", "").trim()}"]
  } else {
    expect troubles(text) == [(2, :stray_colon)]
  }
}

test "lines that have two readings get the one that README.md gives" {
  expect described("Hare:\nFox, Head, 300\nF1, Fox, , 300\nDancer: D1 Head, 212")
    == ["Fox/Hare/Head/300/", "F1/Hare/Fox/300/", "/Hare/Dancer: D1 Head/212/"]
  expect described("A1 Ear, left, 20") == ["A1/Ear/left/20/"]
  expect read_waxes(Sheet { text: "A1 Head 100:\nA1, Head, 100:" }).headings.size == 2
}

test "each line has the unit that its titles give" {
  text = "A1 Head 5\nMark, Section, Weight (kg)\nHare:\nA2, Body, 2\nTotal 7"
  expect wax_units(Sheet { text, unit: :oz }) == [:oz, :kg]
}
