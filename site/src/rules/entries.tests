import ./gauge { Gauge, Hundredths, Multiple }
import ./helpers { joined, pour_of, single }
import ./pour { Verdict, positions }
import ./proposals { propose }

test "each kind of entry is in the wax list's order, with the strays last" {
  var pour = pour_of(
    [("", 10), ("", 900), ("", 100), ("", 100), ("", 40)],
    [("", 5), ("", 400), ("", 1000), ("", 100)],
  )
  pour.confirm(single(3, 0), :sound)
  found = entries(pour, propose(pour, Gauge { multiple: 10.00, tolerance: 50 }))
  expect found.map(entry => entry.finding) == [
    :confirmed(Match { pairing: single(3, 0), verdict: :sound }),
    :left_over,
    :tied([single(2, 2), single(2, 3)]),
    :proposed(single(1, 4)),
    :left_over,
  ]
  expect found[4].pieces == Group { waxes: [], castings: [0] }
}

type Piece = Int where 0 <= it <= 5

type Step =
  | confirm(Piece, Piece, Verdict)
  | join(Piece, Piece, Piece)
  | unmatch(Piece)
  | rule_out(Piece, Piece)

fn piece(drawn: u8) -> (Str, Int) { (["", "", "A1", "A2", "A?"][drawn % 5], 50 + Int(drawn)) }

test "after any decisions, an entry has just the pieces of its finding" (
  waxes: [u8; 6],
  castings: [u8; 6],
  steps: List<Step>,
  extra: u8,
) {
  var pour = pour_of(waxes.map(piece), castings.map(piece))
  for step in steps {
    match step {
      :confirm(casting, wax, verdict) => pour.confirm(single(casting, wax), verdict)
      :join(casting, wax, second) => pour.confirm(joined(casting, wax, second), :sound)
      :unmatch(casting) => pour.unmatch(casting)
      :rule_out(casting, wax) => pour.rule_out(single(casting, wax))
    }
  }

  multiple: Multiple = Hundredths.units(100 + Int(extra) / 4)
  found = entries(pour, propose(pour, Gauge { multiple, tolerance: 50 }))
  expect found.count(entry => entry.finding is :confirmed(_)) == pour.matches.size
  for entry in found {
    pairings = entry.pairings()
    if pairings.is_empty() {
      expect entry.pieces.waxes.size + entry.pieces.castings.size == 1
      continue
    }

    expect entry.pieces.waxes == positions(6).filter(at => pairings.any(it => it.has_wax(at)))
    expect entry.pieces.castings == positions(6).filter(at => pairings.any(it => it.casting == at))
    expect (entry.finding is :tied(_)) == (pairings.size > 1)
  }
}
