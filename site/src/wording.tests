import ./rules/entries { entries }
import ./rules/helpers { pour_of }
import ./rules/pour { positions }
import ./rules/proposals { propose }

// There are few of each, so that waxes often share one. "A" and "1 Head" read like "A 1" and
// "Head".
table DrawnMark | written: Str | compared: Str {
  blank         | ""           | ""
  plain         | "A1"         | "a1"
  dashed        | "a-1"        | "a1"
  spaced        | "A 1"        | "a1"
  letter        | "A"          | "a"
}

table DrawnSculpture | written: Str | cast: Int {
  first              | "Hare 1/8"   | 1
  first_in_capitals  | "HARE 1/8"   | 1
  second             | "Hare 2/8"   | 2
  third              | "Hare 3/8"   | 3
}

table DrawnSection | written: Str {
  head             | "Head"
  numbered         | "1 Head"
}

data DrawnWax { mark: DrawnMark, sculpture: DrawnSculpture, section: DrawnSection }

fn names_of(drawn: [DrawnWax]) -> List<Text> {
  waxes = drawn.map(it => Wax {
    mark: it.mark.written,
    sculpture: it.sculpture.written,
    section: it.section.written,
    weight: 100_000,
  })

  (pour, shared_marks) = (Pour(waxes, []), find_shared_marks(waxes))
  List.filled_by(drawn.size, at => wax_names(pour, [at], shared_marks))
}

test "waxes of different sculptures never read alike" (drawn: List<DrawnWax>) {
  names = names_of(drawn)
  for later, wax in drawn {
    for earlier in 0..later {
      expect drawn[earlier].sculpture.cast == wax.sculpture.cast or names[earlier] != names[later]
    }
  }
}

test "a head is named with its sculpture just when it has no mark, or shares it with another's" (
  heads: List<(DrawnMark, DrawnSculpture)>,
) {
  drawn = heads.map(((mark, sculpture)) => DrawnWax { mark, sculpture, section: :head })
  names = names_of(drawn)
  for at, wax in drawn {
    is_shared = drawn.any(
      it => it.mark.compared == wax.mark.compared and it.sculpture.cast != wax.sculpture.cast
    )
    ending = if is_shared or wax.mark == :blank { " ({wax.sculpture.written})" } else { "" }
    expect names[at] == "{wax.mark.written} Head{ending}".trim()
  }
}

test "an offer says that a mark doesn't agree just when none of its waxes has it" (
  waxes: [u8; 4],
  castings: [(u8, u8); 4],
) {
  marks = ["A1", "A2", "A3", "A4", "Z9", ""]
  pour = pour_of(
    List.filled_by(4, at => (marks[at], 100 + Int(waxes[at]))),
    castings.map(((mark, size)) => (marks[mark % 6], 600 + 20 * Int(size))),
  )

  gauge = Gauge { multiple: 10.00, tolerance: 50 }
  for entry in entries(pour, propose(pour, gauge)) {
    said = remark(Job { pour }, gauge, entry) else ""
    for pairing in entry.pairings() {
      mark = pour.castings[pairing.casting].mark
      disagrees = mark != "" and pairing.waxes().all(wax => pour.waxes[wax].mark != mark)
      expect said.contains("The mark on No. {pairing.casting + 1} doesn't agree") == disagrees
    }
  }
}

const drawn_marks: List<Text> = ["A1", "A2", "B1", "B2", "A?", "?1", "?2", "?", "Z9"]

type DrawnMarks = List<u8> where 1 <= it.size <= 3

// Whether each of these marks could be on a wax of its own.
fn account_for(waxes: [Text], marks: [Text]) -> Bool {
  [mark, ..] = marks else return true
  positions(waxes.size).any(at => {
    wax = waxes[at]
    ["?", wax, "{wax[..1]}?", "?{wax[1..]}"].has(mark)
      and account_for(waxes[..at] + waxes[at + 1..], marks[1..])
  })
}

test "an entry speaks of a casting's marks just when an offer leaves one unexplained" (
  waxes: [(u8, u8); 4],
  castings: [(DrawnMarks, u8); 3],
  wrong: (u8, u8),
) {
  written = castings.map(((marks, _)) => marks.map(it => drawn_marks[it % 9]))
  bench = written.map(marks => marks.join("+"))
  var pour = pour_of(
    waxes.map(((mark, size)) => (drawn_marks[mark % 4][..], 100 + Int(size))),
    positions(3).map(at => (bench[at][..], 600 + 20 * Int(castings[at].1))),
  )
  pour.rule_out(Pairing { casting: wrong.0 % 4, wax: wrong.1 % 4 })

  gauge = Gauge { multiple: 10.00, tolerance: 50 }
  for entry in entries(pour, propose(pour, gauge)).filter(it => it.finding != :left_over) {
    said = remark(Job { pour }, gauge, entry) else ""
    for casting in entry.pieces.castings {
      offers = entry.pairings().filter(it => it.casting == casting)
      are_explained =
        offers.all(it => account_for(it.waxes().map(wax => pour.waxes[wax].mark), written[casting]))
      expect said.contains("No. {casting + 1} ") == not are_explained
    }
  }
}
