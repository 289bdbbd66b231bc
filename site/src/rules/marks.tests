test "case and punctuation don't matter" {
  expect Mark("h-3").could_be(Mark("H 3"))
  expect not Mark("H3").could_be(Mark("H4"))
  expect not Mark("H1").could_be(Mark("H10"))
}

test "a question mark stands for one character" {
  expect Mark("?3").could_be(Mark("H3")) and Mark("H?").could_be(Mark("H3"))
  expect not Mark("H?").could_be(Mark("D3")) and not Mark("H?").could_be(Mark("H10"))
  expect Mark("H3").is_whole() and not Mark("H?").is_whole()
}

test "a casting shows no mark, one or two" {
  expect marks_in(each("", "?", "??", "-")).is_empty()
  expect marks_in("H3 + h?") == [Mark("H3"), Mark("H?")]
}

test "a blank counts as a section, but a stray + doesn't" {
  expect Marking("H3+H?+?") == Marking { legible: [Mark("H3"), Mark("H?")], blanks: 1 }
  expect ["", "H3", "H3+", "H3 + ?", "H3+H4+?"].map(it => sections_for(count_marks(it)))
    == [:one, :one, :one, :two, :several]
}

type Symbol = Int where 0 <= it <= 2
type Gap = nothing | space | dot | dash | spaced_dash
type Spelling = [(Symbol, Gap); 3]

const symbols: List<Text> = ["1", "2", "A"]

// Each symbol is followed by its gap. The one at `worn` can't be read.
fn spell(spelling: Spelling, worn: Int = -1) -> Text {
  var written = ""
  for at, (symbol, gap) in spelling {
    written.add(if at == worn { "?" } else { symbols[symbol] })
    written.add(["", " ", ".", "-", " - "][Int(gap)])
  }

  written
}

fn parts_digits(spelling: Spelling, at: Int) -> Bool {
  spelling[at].0 < 2 and spelling[at + 1].0 < 2 and spelling[at].1 is :dot | :dash | :spaced_dash
}

test "two spellings are one mark just if the same digits are parted by a dot or a dash" (
  one: Spelling,
  gaps: [Gap; 3],
) {
  other: Spelling = [(one[0].0, gaps[0]), (one[1].0, gaps[1]), (one[2].0, gaps[2])]
  is_same = [0, 1].all(at => parts_digits(one, at) == parts_digits(other, at))
  expect (Mark(spell(one)) == Mark(spell(other))) == is_same

  // With any one symbol worn away, it still could be that mark, and still couldn't be the other.
  expect Mark(spell(one, worn: each(0..3))).could_be(Mark(spell(other))) == is_same
}
