fn described(text: Str) -> List<Text> {
  read_waxes(Sheet { text }).pieces
    .map(it => "{it.mark}/{it.sculpture}/{it.section}/{it.weight / 1000}/{it.note}")
}

fn troubles(text: Str) -> List<(Int, Trouble)> {
  read_waxes(Sheet { text }).problems.map(it => (it.line_number, it.trouble))
}

test "a wax is read however its line is laid out" {
  text = each(
    "D5\tDancer\tLeft hand\t1,250",
    "D5, Dancer, Left hand, 1,250 g",
    "Dancer:\nD5 Left hand, 1250",
    "Dancer:\nD5: Left hand - 1250g",
    "D5,Dancer,Left hand,1250",
    `"D5","Dancer","Left hand","1,250"`,
    "Dancer; D5; Left hand; 1,25 kg\r\n",
    "Dancer:\n  D5 Left hand 1.25\u{a0}kg",
    "Mark | Sculpture | Section | Weight (kg)\nD5 | Dancer | Left hand | 1.25",
  )
  expect described(text) == ["D5/Dancer/Left hand/1250/"] and troubles(text).is_empty()
}

test "a line may leave out its mark, its sculpture or its section" {
  expect described("Panel 2 340\nHare, Ear, 20, patched\nH2\t\tTail\t15\n7 90\nUrn:\nLid 55") == [
    "/Untitled/Panel 2/340/",
    "/Hare/Ear/20/patched",
    "H2/Hare/Tail/15/",
    "7/Hare/Section 7/90/",
    "/Urn/Lid/55/",
  ]
}

test "a first column names a sculpture if it has no heading above it, or repeats the heading" {
  expect described("Fox, Head, 300\nHare:\nHare, Ear, 20\nHARE, Tail, 15")
    == ["/Fox/Head/300/", "/Hare/Ear/20/", "/HARE/Tail/15/"]
}

test "under a heading, a word is only a mark if it has the first of two columns to itself" {
  expect described("Hare:\nLFL Left foreleg 60\nHead\t\t100\nGrey Heron, Neck, 165")
    == ["/Hare/LFL Left foreleg/60/", "/Hare/Head/100/", "/Grey Heron/Neck/165/"]
}

test "after another sculpture's line, only a mark and a name go back to the heading" {
  expect described("Hare:\nF1, Fox, Head, 300\nF2,, Body, 900\nBrush 80\nF4 70\nA1 Left ear 20")
    == [
      "F1/Fox/Head/300/",
      "F2/Fox/Body/900/",
      "/Fox/Brush/80/",
      "F4/Fox/Section F4/70/",
      "A1/Hare/Left ear/20/",
    ]
}

test "quotes may protect a comma or stand for inches" {
  expect described(`M1, "Mother, seated", Head, 90`) == ["M1/Mother, seated/Head/90/"]
  expect described(`M2, Mother, 12" base, 400`) == [`M2/Mother/12" base/400/`]
}

test "headings and totals aren't pieces, but a sculpture may be called Total" {
  text = "Mark, Part, Wt\nUrn:\nU1 Lid 55\n,,,\nTotal: 55 g\nTotal Eclipse, Disc, 80"
  expect described(text) == ["U1/Urn/Lid/55/", "/Total Eclipse/Disc/80/"]
  expect read_waxes(Sheet { text }).headings == ["Mark, Part, Wt", "Urn:", "Total: 55 g"]
}

test "a line that can't be read is reported" {
  expect troubles("D1, Head\n\nD2, Arm, 212, 1\n340\nD3, Leg, 0")
    == [(1, :no_weight), (3, :two_weights), (4, :no_name), (5, :no_weight)]
}

test "a number in a note isn't taken for the weight" {
  text = each("H4 Left wing 410 thin in 2 places", "A2 Body 500 edition 3")
  expect troubles(text) == [(1, :two_weights)]
}

test "a number may be a mark, or end a name" {
  expect described("A1 Panel 2 340\n7 Head 90")
    == ["A1/Untitled/Panel 2/340/", "7/Untitled/Head/90/"]
}

table Word  | written: Str | is_number: Bool {
  thin      | "thin"       | false
  second    | "2nd"        | false
  two       | "2"          | true
  zero      | "0"          | true
  bracketed | "(3)"        | true
}

type Phrase = List<Word> where it.size <= 3

fn spaced(phrase: Phrase) -> Text { phrase.map(word => " {word.written}").join("") }

test "a typed line gets the weight that she meant, or is refused until that has a unit" (
  name: Phrase,
  note: Phrase,
) {
  mark = each("", "H4", "7")
  (before, after) = ("{mark} Wing{spaced(name)}", spaced(note))
  meant = "{mark}/Untitled/Wing{spaced(name)}/410/{after.trim()}"
  expect described("{before} 410 g{after}") == [meant]

  text = "{before} 410{after}"
  other_numbers = (name + note).count(word => word.is_number)
  ends_in_two_numbers = match note {
    [] => name is [.., last] and last.is_number
    [only] => only.is_number
    else => false
  }

  if other_numbers > 1 or (other_numbers == 1 and not ends_in_two_numbers) {
    expect troubles(text) == [(1, :two_weights)]
  } else if note == [:two] {
    // This is the limit that README.md gives: "Wing 410 2" is just like "Panel 2 340".
    expect described(text) == ["{mark}/Untitled/Wing{spaced(name)} 410/2/"]
  } else {
    expect described(text) == [meant]
  }
}

test "every line is accounted for" (endings: List<Text>) {
  lines = endings.map(ending => "D1 {ending.replace("\n", " ")}")
  listing = read_waxes(Sheet { text: lines.join("\n") })
  expect listing.pieces.size + listing.headings.size + listing.problems.size == lines.size
}
