import ./rules/pour { Casting, Pairing, Wax }

type Beast = hare | fox | stag
type Symbol = Int where 0 <= it <= 5

// A mark of any length, in any mix of capitals, small letters and digits.
data DrawnMark { first: Symbol, rest: List<Symbol> }

fn DrawnMark.written(self) -> Text {
  ([@first] + @rest).map(at => ["L", "F", "R", "a", "e", "Q7"][at]).join("")
}

table Separator | text: Str {
  comma         | ","
  spaced_comma  | ", "
  tab           | "\t"
  semicolon     | "; "
  bar           | " | "
}

// A guest is a line that names a sculpture. It's refused under any other's heading.
type WaxLine = heading(Beast) | section(DrawnMark, Separator) | guest(Beast)

test "a section that's listed by mark and name belongs to the heading above it" (
  lines: List<WaxLine>,
) {
  section = each("Rock", "Left foreleg", "P2")
  var text = "hare:", heading = Beast.hare, expected = List<Wax>()
  for line in lines {
    match line {
      :heading(beast) => {
        text.add("\n{beast.name}:")
        heading = beast
      }
      :section(mark, separator) => {
        text.add("\n{mark.written()}{separator.text}{section}{separator.text}60")
        expected.push(Wax {
          mark: mark.written(),
          sculpture: heading.name,
          section,
          weight: 60_000,
        })
      }
      :guest(beast) => {
        text.add("\nG1, {beast.name}, Tail, 20")
        if beast != heading { continue }
        expected.push(Wax { mark: "G1", sculpture: beast.name, section: "Tail", weight: 20_000 })
      }
    }
  }

  expect Job {}.with_lists(Sheet { text }, Sheet {}).pour.waxes == expected
}

test "any mark on the wax list can be read on the bench, in either case" (
  drawn: DrawnMark,
  separator: Separator,
) {
  original = drawn.written()
  mark = each(original, original.lower_ascii(), original.upper_ascii(), "{original}+base")
  gap = each(" ", separator.text)
  waxes = Sheet { text: "{original}, Hare, Head, 60\nBASE, Hare, Rock, 400" }
  bench = Sheet { text: "#2{gap}{mark}{gap}600 g\n3{gap}{mark}{gap}610{gap}rough\n{mark}{gap}620" }
  expect Job {}.with_lists(waxes, bench).pour.castings == [
    Casting { number: 2, mark, weight: 600_000 },
    Casting { number: 3, mark, weight: 610_000, note: "rough" },
    Casting { mark, weight: 620_000 },
  ]
}

// How a wax's line and a casting's are read, if they end alike. A line that's refused gives none.
fn weights_read(gap: Str, ending: Str) -> List<Int?> {
  waxes = Sheet { text: "A1{gap}Body{gap}{ending}" }
  pour = Job {}.with_lists(waxes, Sheet { text: "#3{gap}A1{gap}{ending}" }).pour
  [pour.waxes.first().map(it => Int(it.weight)), pour.castings.first().map(it => Int(it.weight))]
}

test "a weight keeps its unit before a comma, or in a column of its own" {
  expect weights_read(" ", "1.45 kg, patched") == [1_450_000, 1_450_000]
  expect weights_read("\t", "1.45\tkg") == [1_450_000, 1_450_000]
}

test "half of a weight isn't taken for all of it" {
  expect weights_read(" ", "2 lb, 8 oz") == [1_133_981, 1_133_981]
  expect weights_read(" ", each("2 kg 300 g", "2 1/2 lb")) == [none, none]
}

table Scale | spelled: Str | milligrams: F64 {
  grams     | "g"          | 1_000.0
  kilograms | "KG"         | 1_000_000.0
  ounces    | "oz."        | 28_349.523125
  pounds    | "lbs"        | 453_592.37
}

type Amount = Int where 1 <= it <= 999
type Ounces = Int where 1 <= it <= 15

fn on_both_lists(milligrams: F64) -> List<Int?> { List.filled(2, milligrams.round().to_int()) }

test "a weight keeps its unit, whatever is round that" (
  amount: Amount,
  scale: Scale,
  separator: Separator,
) {
  (unit, gap) = (scale.spelled, separator.text)
  meant = on_both_lists(F64(amount) * scale.milligrams)
  for ending in [" {unit}", "{unit},", " {unit}, rough", " {unit}?", " ({unit}) rough"] {
    expect weights_read(" ", "{amount}{ending}") == meant
  }

  for ending in ["{unit}{gap}{gap}", "{gap}{unit}", "{gap}{unit}{gap}rough"] {
    expect weights_read(gap, "{amount}{ending}") == meant
  }
}

test "a weight in two parts is read whole, or refused" (amount: Amount, ounces: Ounces) {
  meant = on_both_lists((F64(amount) + F64(ounces) / 16.0) * Scale.pounds.milligrams)
  for gap in [" ", ", ", "\t"] {
    for middle in [" lb ", " lb, ", "lbs, "] {
      expect weights_read(gap, "{amount}{middle}{ounces} oz{gap}rough") == meant
    }
  }

  for rest in [" kg {ounces} g", " kg, {ounces} g", " {ounces}/16 lb", " ½ lb"] {
    expect weights_read(" ", "{amount}{rest}") == [none, none]
  }

  for rest in [" lb\t{ounces} oz", "\tlb\t{ounces}\toz"] {
    expect weights_read("\t", "{amount}{rest}") == [none, none]
  }
}

test "a count of pinholes is neither a casting's weight nor its ounces" {
  text = each("#7 - 361 2 pinholes", "#3 D2 2 pieces 950 g", "#3 D2 5 lb 2 pinholes")
  expect read_castings(Sheet { text }, []).pieces == []
}

test "the mark 1G isn't a gram" {
  pour = Job {}.with_lists(Sheet { text: "1G, Hare, Head, 95" }, Sheet { text: "#3 1G 950" }).pour
  expect pour.castings == [Casting { number: 3, mark: "1G", weight: 950_000 }]
  expect pour.waxes == [Wax { mark: "1G", sculpture: "Hare", section: "Head", weight: 95_000 }]
}

table NoteWord | written: Str | is_number: Bool {
  pinholes     | "pinholes"   | false
  count        | "2"          | true
  weight       | "20 g"       | true
}

type Note = List<NoteWord> where 1 <= it.size <= 3

test "a typed casting gets the weight that she meant, or is refused" (note: Note) {
  (reading, weight) = each(("361", 361_000), ("361 g", 361_000), ("1 lb", 453_592))
  (written, mark) = each(("-", ""), ("D2", "D2"), ("12", "12"))
  waxes = [Wax { mark: "12", sculpture: "Hare", section: "Head", weight: 36_000 }]
  words = "{note.map(word => word.written).join(" ")} filled"
  listing = read_castings(Sheet { text: "#7 {written} {reading} {words}" }, waxes)

  is_plain = not note[0].is_number and (reading != "361" or not note.has(:weight))
  if not is_plain and not listing.problems.is_empty() { return }

  if mark == "" and reading == "361" and note[0] == :weight {
    // This is the limit that README.md gives: it's just like a misread mark and a weight.
    expect listing.pieces.map(it => (it.mark, Int(it.weight))) == [("361", 20_000)]
  } else {
    expect listing.pieces == [Casting { number: 7, mark, weight, note: words }]
  }
}

type Letter = u8 where 'A' <= it <= 'Z'
type MarkNumber = Int where 1 <= it <= 99

test "a number and any capital make a mark, on both lists" (number: MarkNumber, letter: Letter) {
  mark = "{number}{Char(letter)}"
  for (first, gap) in [(" ", " "), (" ", ", "), (",", ","), ("\t", "\t")] {
    waxes = Sheet { text: "{mark}{first}Head{gap}95\n{mark}{first}Ear{gap}9 g" }
    pour = Job {}.with_lists(waxes, Sheet { text: "#3{first}{mark}{gap}950" }).pour
    expect pour.waxes.map(it => (it.mark, Int(it.weight))) == [(mark, 95_000), (mark, 9_000)]
    expect pour.castings == [Casting { number: 3, mark, weight: 950_000 }]
  }
}

test "a total is passed over on both lists" {
  label = each("Total", "Subtotal", "Grand total", "GRAND TOTAL")
  sheet = Sheet { text: "{label}{each(" 1250", ": 1,250 g", "\t\t\t1.25\tkg")}" }
  expect read_waxes(sheet).headings == [sheet.text]
  expect read_castings(sheet, []).headings == [sheet.text]
}

test "a wax may be called Grand" {
  expect read_waxes(Sheet { text: "Grand 1250\nGrand Total Eclipse, Disc, 80" }).pieces.size == 2
}

const typed_lines: List<Text> = [
  "Hare:", "A1 Head 100", "A2, Body, 1,500 g, patched", "A3;Ear;20", "A4 | Paw | 2 lb 8 oz",
  "A5,Hare,Panel 2,340", "A6 Tail", "Mark, Section, Weight (kg)", "Total 1250", "#1 A1 1000",
  "No. 2; A?; 2,05kg", "3. A2 950 rough", "950", "- 950", ",800", "#4 A1 960 check:",
]

test "a typed list is read the same, however its lines are indented with tabs" (
  drawn: List<(u8, u8)>,
) {
  lines = drawn.map(((line, _)) => typed_lines[Int(line) % typed_lines.size])
  indented = drawn.map(
    ((line, indent)) => ["", "\t", "\t\t\t\t", " \t "][indent % 4]
      + typed_lines[Int(line) % typed_lines.size]
  )

  (plain, tabbed) = (Sheet { text: lines.join("\n") }, Sheet { text: indented.join("\n") })
  expect read_waxes(tabbed) == read_waxes(plain)
  expect read_castings(tabbed, []) == read_castings(plain, [])
}

test "a match that was saved while B1.1 counted as B11 is kept when the lists are read again" {
  var job = Job {}.with_lists(
    Sheet { text: "Hare:\nB1.1 Paw 190\nB11 Rump 140" },
    Sheet { text: "#4 B1.1 1400\n\t950" },
  )
  job.pour.confirm(Pairing { casting: 0, wax: 1 }, :sound)
  expect job.with_lists(job.wax_sheet, job.bench_sheet) == job and job.pour.matches.size == 1
}
