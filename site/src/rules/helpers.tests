import ./pour { Casting, Pairing, Pour, Wax }
import ./relist { relist }

// Makes a pour from each piece's mark and its weight in grams.
pub fn pour_of(waxes: [(Str, Int)], castings: [(Str, Int)]) -> Pour {
  Pour(
    waxes.map(((mark, grams)) => Wax {
      mark,
      sculpture: "Test",
      section: mark,
      weight: grams * 1000,
    }),
    castings.map(((mark, grams)) => Casting { mark, weight: grams * 1000 }),
  )
}

pub fn single(casting: Int, wax: Int) -> Pairing { Pairing { casting, wax } }

pub fn joined(casting: Int, wax: Int, second: Int) -> Pairing { Pairing { casting, wax, second } }

// The same pour, with more castings at the end of the bench list.
pub fn with_castings(pour: Pour, castings: [(Str, Int)]) -> Pour {
  relist(pour, pour.lines(), pour.castings + pour_of([], castings).castings)
}
