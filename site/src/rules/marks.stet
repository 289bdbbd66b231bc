// The marks that are scratched into a wax, and what's left of them on its bronze.
import unicode

// A mark as it's compared, so that "h-3" is the same as "H3", and "1-11" as "1.11" but not "111". A
// "?" is a character that can't be made out.
pub type Mark { letters: List<Letter> }

// A dot or a dash is only kept between two characters that may both be digits.
type Letter { char: Char, follows_dot: Bool }

pub fn Mark.new(written: Str) -> Mark {
  var letters = List<Letter>(), has_dot = false
  for char in unicode.name_key(written).chars {
    match char {
      '.' | '-' => has_dot = true
      ' ' | '_' | '#' => {}
      else => {
        is_in_number =
          letters.last() is some(last) and may_be_digit(last.char) and may_be_digit(char)
        letters.push(Letter { char, follows_dot: has_dot and is_in_number })
        has_dot = false
      }
    }
  }

  Mark { letters }
}

fn may_be_digit(char: Char) -> Bool { char.is_digit() or char == '?' }

// A casting of two sections may show both of their marks, as in "H3+H4".
pub fn marks_in(written: Str) -> List<Mark> {
  written.split('+').list().map(part => Mark(part)).filter(mark => mark.says_something())
}

// How many marks she has written, counting any that can't be read at all.
pub fn count_marks(written: Str) -> Int {
  written.split('+').list().count(part => not part.is_blank())
}

// All the marks on one casting. "H3+H?+?" has two that are legible, and a blank.
pub data Marking { legible: List<Mark>, blanks: Int }

pub fn Marking.new(written: Str) -> Marking {
  legible = marks_in(written)
  Marking { blanks: count_marks(written) - legible.size, legible }
}

pub fn Marking.count(self) -> Int { @legible.size + @blanks }

// How many sections a casting's marks say that it is. One with no mark is taken for one. A match
// has at most two, so several on one gate have to be cut apart first.
pub type Sections = one | two | several

pub fn sections_for(marks: Int) -> Sections {
  if marks > 2 { :several } else if marks == 2 { :two } else { :one }
}

// Each of a casting's marks has to be a different one of its two waxes'.
pub fn could_be_joined(marks: [Mark], first: Mark, second: Mark) -> Bool {
  match marks {
    [] => true
    [mark] => mark.could_be(first) or mark.could_be(second)
    [a, b] =>
      (a.could_be(first) and b.could_be(second)) or (a.could_be(second) and b.could_be(first))
    else => false
  }
}

fn Mark.says_something(self) -> Bool { @letters.any(letter => letter.char != '?') }

pub fn Mark.is_whole(self) -> Bool { @letters.all(letter => letter.char != '?') }

// Whether this mark on a casting could be what's left of a wax's.
pub fn Mark.could_be(self, original: Mark) -> Bool {
  spec has_its_letters = @letters.size == original.letters.size and every at, letter in @letters {
    letter.char == '?' or letter.char == original.letters[at].char
  }

  claim if result { has_its_letters }
  claim if has_its_letters
      and every at, letter in @letters { letter.follows_dot == original.letters[at].follows_dot } {
    result
  }

  claim if @is_whole() { result == (self == original) }

  if @letters.size != original.letters.size { return false }
  for at in 0..@letters.size {
    if not @agrees_at(at, original) { return false }
  }

  true
}

// A dash beside a "?" doesn't count if that proves to be no digit, so "?-1" could be "A1".
fn Mark.agrees_at(self, at: Size, original: Mark) -> Bool {
  (own, other) = (@letters[at], original.letters[at])
  if own.char != '?' and own.char != other.char { return false }
  if own.follows_dot == other.follows_dot { return true }

  at > 0
    and (own.char == '?' or @letters[at - 1].char == '?')
    and not (other.char.is_digit() and original.letters[at - 1].char.is_digit())
}
