// The marks that are scratched into a wax, and what's left of them on its bronze.
import unicode

const punctuation = ascii_set(" -._#")

// A mark as it's compared, so that "h-3" is the same as "H3". A "?" is a character that can't be
// made out.
pub type Mark { letters: List<Char> }

pub fn Mark.new(written: Str) -> Mark {
  Mark { letters: unicode.name_key(written).split_in(punctuation).join("").char_list() }
}

// A casting of two sections may show both of their marks, as in "H3+H4".
pub fn marks_in(written: Str) -> List<Mark> {
  written.split('+').list().map(part => Mark(part)).filter(mark => mark.says_something())
}

// How many marks she has written, counting any that can't be read at all.
pub fn count_marks(written: Str) -> Int {
  written.split('+').list().count(part => not part.is_blank())
}

pub fn says_joined(written: Str) -> Bool { count_marks(written) > 1 }

// Each of a casting's marks has to be a different one of its two waxes'.
pub fn could_be_joined(marks: [Mark], first: Mark, second: Mark) -> Bool {
  match marks {
    [] => true
    [mark] => mark.could_be(first) or mark.could_be(second)
    [a, b] =>
      (a.could_be(first) and b.could_be(second)) or (a.could_be(second) and b.could_be(first))
    else => false
  }
}

fn Mark.says_something(self) -> Bool { @letters.any(letter => letter != '?') }

pub fn Mark.is_whole(self) -> Bool { not @letters.has('?') }

// Whether this mark on a casting could be what's left of a wax's.
pub fn Mark.could_be(self, original: Mark) -> Bool {
  claim result
    == (@letters.size == original.letters.size
      and every at, letter in @letters { letter == '?' or letter == original.letters[at] })
  claim if @is_whole() { result == (self == original) }

  if @letters.size != original.letters.size { return false }
  for at, letter in @letters {
    if letter != '?' and letter != original.letters[at] { return false }
  }

  true
}
