// Carries her decisions over to lists that have been corrected, reordered or added to.
import ./pour { Casting, Pairing, Pour, Wax, positions }

// A match survives if each of its pieces is still listed, with no change but to its note.
pub fn relist(before: Pour, waxes: [Wax], castings: [Casting]) -> Pour {
  claim result.waxes == waxes and result.castings == castings

  moves = Moves {
    waxes: follow(before.waxes, waxes, (a, b) => Wax { ..a, note: b.note } == b),
    castings: follow(before.castings, castings, (a, b) => Casting { ..a, note: b.note } == b),
  }

  var after = Pour(waxes, castings)
  for pairing in before.ruled_out { after.rule_out(moves.apply(pairing) else continue) }
  for made in before.matches {
    after.confirm(moves.apply(made.pairing) else continue, made.verdict)
  }

  after
}

// Each piece's new position, or none if it has gone.
type Moves { waxes: List<Int?>, castings: List<Int?> }

fn Moves.apply(self, pairing: Pairing) -> Pairing? {
  casting = try @castings[pairing.casting]
  wax = try @waxes[pairing.wax]
  second = try @waxes[pairing.second else return Pairing { casting, wax }]
  Pairing { casting, wax: min(wax, second), second: max(wax, second) }
}

// Exact copies are placed first, since a note may be all that tells two pieces apart.
fn follow<T: Equal>(before: [T], after: [T], is_alike: fn(T, T) -> Bool) -> List<Int?> {
  var places: List<Int?> = List.filled(before.size, none)
  var free = positions(after.size)
  for is_exact in [true, false] {
    for at, piece in before {
      if places[at] is not none { continue }
      found = free.find_where(it => if is_exact {
        after[it] == piece
      } else {
        is_alike(piece, after[it])
      })

      places[at] = free.remove(found else continue)
    }
  }

  places
}
