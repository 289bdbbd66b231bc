import ./helpers { DrawnMark, Separator, read_both }

fn read(text: Str) -> Listing<Casting> { read_castings(Sheet { text }, []) }

test "a casting is read however its line is laid out" {
  text = each(
    "12\tH?\t2050\trough edge",
    "#12 H? 2.05 kg rough edge",
    "#12 H?, 2,050 g, rough edge",
    "No. 12; H?; 2,05kg; rough edge",
    "12. H? 2050 rough edge",
    "#12: H? = 2050 g - rough edge",
    "12,H?,2050,rough edge",
  )
  expect read(text).pieces
    == [Casting { number: 12, mark: "H?", weight: 2_050_000, note: "rough edge" }]
}

test "there are many ways to have no mark" {
  text = each("950", "- 950", "?, 950", "no mark 950 g", "Illegible\t950", "\t950", "\t\t950")
  expect read(text).pieces == [Casting { weight: 950_000 }]
}

test "a plain number before the weight is a mark, and one in a note is just that" {
  expect read("7 950\n#7 950\nD3 950 has 2 pinholes, small").pieces == [
    Casting { mark: "7", weight: 950_000 },
    Casting { number: 7, weight: 950_000 },
    Casting { mark: "D3", weight: 950_000, note: "has 2 pinholes, small" },
  ]
}

type Grams = Int where 1 <= it <= 20_000

test "a row keeps its weight, whichever of its other columns are blank" (grams: Grams) {
  set_time_limit(120s)
  separator = each(",", ", ", " ,", ";", "\t")
  (start, number) = each<(Text, Int?)>(("", none), (separator, none), ("#7{separator}", some(7)))
  (mark, unit) = (each("", "A1"), each("", " g"))
  (end, note) = each(("", ""), (separator, ""), ("{separator}rough", "rough"))
  expect read("{start}{mark}{separator}{grams}{unit}{end}").pieces
    == [Casting { number, mark, weight: grams * 1000, note }]
}

test "a line that's just 1,500 is a weight, and not two CSV columns" {
  expect read("1,500").pieces == [Casting { weight: 1_500_000 }]
  expect read(each("1, 500", "1 500")).pieces == [Casting { mark: "1", weight: 500_000 }]
}

test "a mark that spells a unit isn't part of the weight after it" {
  mark = each("LB", "KG", "G")
  expect read("#3, {mark}, 600 g").pieces == [Casting { number: 3, mark, weight: 600_000 }]
}

test "a word that isn't a wax's mark is still refused" {
  waxes = [Wax { mark: "LFL", sculpture: "Hare", section: "Foreleg", weight: 60_000 }]
  text = each("#1 RFL 600", "#1 Foreleg 600", "#1 LFL+RFL 600")
  expect read_castings(Sheet { text }, waxes).problems.map(it => it.trouble) == [:no_weight]
}

test "a bench number isn't mistaken for a weight, or used twice" {
  expect read("#1 950\n#2\n3, D3\n4, left hand, 950\n#1 800").problems.map(it => it.trouble)
    == [:no_weight, :two_weights, :two_weights, :repeated_number]
}

test "a bench number has to leave room to number the castings after it" {
  expect read("#9223372036854775807 950").pieces[0].number is none
}

test "any text can be pasted" (text: Text) { expect read(text).pieces.size <= text.lines().size }

test "a comma after a mark isn't part of it" {
  expect read("A1, 950 rough").pieces == [Casting { mark: "A1", weight: 950_000, note: "rough" }]
}

test "a casting whose note ends in a colon isn't a heading" {
  expect read("#7 D2 361 check:").pieces
    == [Casting { number: 7, mark: "D2", weight: 361_000, note: "check" }]
}

test "a colon at the end never hides a weight that has a number, a mark or a unit" (grams: Grams) {
  gap = each(" ", ", ", "\t")
  for start in ["#7{gap}{grams}", "D2{gap}{grams}", "7{gap}D2{gap}{grams}", "{grams} g"] {
    for end in [":", "{gap}check:"] {
      listing = read("{start}{end}")
      expect listing.problems.size == 1
        or listing.pieces.map(it => Int(it.weight)) == [grams * 1000]
    }
  }
}

test "the bench list may have headings" {
  heading = each("Tray 2:", "12 March:", "#2:", "Second pour:,,")
  expect read(heading).headings == [heading]
}

test "any mark on the wax list can be read on the bench, in either case" (
  drawn: DrawnMark,
  separator: Separator,
) {
  original = drawn.written()
  mark = each(original, original.lower_ascii(), original.upper_ascii(), "{original}+base")
  gap = each(" ", separator.text)
  waxes = Sheet { text: "{original}, Hare, Head, 60\nBASE, Hare, Rock, 400" }
  bench = Sheet { text: "#2{gap}{mark}{gap}600 g\n3{gap}{mark}{gap}610{gap}rough\n{mark}{gap}620" }
  expect read_both(waxes, bench).castings == [
    Casting { number: 2, mark, weight: 600_000 },
    Casting { number: 3, mark, weight: 610_000, note: "rough" },
    Casting { mark, weight: 620_000 },
  ]
}

test "a count of pinholes is neither a casting's weight nor its ounces" {
  text = each("#7 - 361 2 pinholes", "#3 D2 2 pieces 950 g", "#3 D2 5 lb 2 pinholes")
  expect read_castings(Sheet { text }, []).pieces == []
}

table NoteWord | written: Str | is_number: Bool {
  pinholes     | "pinholes"   | false
  count        | "2"          | true
  weight       | "20 g"       | true
}

type Note = List<NoteWord> where 1 <= it.size <= 3

test "a typed casting gets the weight that she meant, or is refused" (note: Note) {
  (reading, weight) = each(("361", 361_000), ("361 g", 361_000), ("1 lb", 453_592))
  (written, mark) = each(("-", ""), ("D2", "D2"), ("12", "12"))
  waxes = [Wax { mark: "12", sculpture: "Hare", section: "Head", weight: 36_000 }]
  words = "{note.map(word => word.written).join(" ")} filled"
  listing = read_castings(Sheet { text: "#7 {written} {reading} {words}" }, waxes)

  is_plain = not note[0].is_number and (reading != "361" or not note.has(:weight))
  if not is_plain and not listing.problems.is_empty() { return }

  if mark == "" and reading == "361" and note[0] == :weight {
    // This is the limit that README.md gives: it's just like a misread mark and a weight.
    expect listing.pieces.map(it => (it.mark, Int(it.weight))) == [("361", 20_000)]
  } else {
    expect listing.pieces == [Casting { number: 7, mark, weight, note: words }]
  }
}
