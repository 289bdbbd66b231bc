// A pour is the two lists, and what the floor lead has decided about them. It knows nothing of the
// multiple, so no change to that can reach a confirmed match.
import json { Json }
import ./evidence { blank_marks, mark_of, marks_on, marks_written, predates }
import ./marks { Mark, Marking, Sections, count_marks, marks_in, sections_for }
import ./weight { Weight }

part fresh_waxes

pub data Wax { mark: Text, sculpture: Text, section: Text, weight: Weight, note: Text = "" }

// `number` is the one that was chalked on it at the bench, if any was.
pub data Casting { number: Int? = none, mark: Text = "", weight: Weight, note: Text = "" }

// A casting and the wax that it came from, by their positions in the lists. It has a `second` wax
// if it's two sections that are still joined by a gate.
pub data Pairing { casting: Int, wax: Int, second: Int? = none }

pub fn Pairing.has_wax(self, wax: Int) -> Bool { @wax == wax or @second == some(wax) }

pub fn Pairing.is_joined(self) -> Bool { @second is not none }

pub fn Pairing.waxes(self) -> List<Int> {
  if @second is some(second) { [@wax, second] } else { [@wax] }
}

pub fn Pairing.shares_piece(self, other: Pairing) -> Bool {
  spec shares_wax = any wax: Int { @has_wax(wax) and other.has_wax(wax) }
  claim result == (@casting == other.casting or shares_wax)

  @casting == other.casting
    or other.has_wax(@wax)
    or (@second is some(second) and other.has_wax(second))
}

fn Pairing.is_within(self, waxes: Int, castings: Int) -> Bool {
  if @second is some(second) and (second == @wax or not 0 <= second < waxes) { return false }
  0 <= @casting < castings and 0 <= @wax < waxes
}

// What she found when she looked at the casting. A short pour needs a fresh wax.
pub type Verdict = sound | short

pub data Match { pairing: Pairing, verdict: Verdict }

pub type Pour {
  // There's one for each line of the wax list, and then one for each of `fresh`.
  pub readonly waxes: List<Wax>,
  pub readonly castings: List<Casting>,
  pub readonly matches: List<Match> = [],
  // She has said that these are wrong, so they aren't proposed again.
  pub readonly ruled_out: List<Pairing> = [],
  // The waxes that she has ticked, since she has asked the wax room to make them again.
  pub readonly ticked: Set<Int> = Set(),
  // They're in the order that she recorded them.
  pub readonly fresh: List<Fresh> = [],
}
  // A match is made of pieces that are on the lists, and no piece is in two matches.
  claim every made in @matches { made.pairing.is_within(@waxes.size, @castings.size) }
  // allow(slow-guard): A pour has dozens of pieces, and only comes from this browser.
  claim every later in 0..@matches.size {
    every earlier in 0..later {
      not @matches[earlier].pairing.shares_piece(@matches[later].pairing)
    }
  }
  claim every pairing in @ruled_out { pairing.is_within(@waxes.size, @castings.size) }
  // A fresh wax is for a section that's on the wax list, and has its mark and its names.
  claim @fresh.size <= @waxes.size
  claim every at, it in @fresh {
    0 <= it.line < @waxes.size - @fresh.size
      and @waxes[@waxes.size - @fresh.size + at].is_named_like(@waxes[it.line])
  }

pub Pour is Json

pub fn Pour.new(take waxes: List<Wax>, take castings: List<Casting>) -> Pour {
  Pour { waxes, castings }
}

pub spec fn Pour.lists(self, pairing: Pairing) -> Bool {
  pairing.is_within(@waxes.size, @castings.size)
}

// A wax that has been replaced is never free, even if it's in no match.
pub fn Pour.is_wax_free(self, wax: Int) -> Bool {
  not @matches.any(made => made.pairing.has_wax(wax)) and not @is_replaced(wax)
}

pub fn Pour.is_casting_free(self, casting: Int) -> Bool {
  not @matches.any(made => made.pairing.casting == casting)
}

pub spec fn Pour.has_free_wax(self, wax: Int) -> Bool {
  0 <= wax < @waxes.size and @is_wax_free(wax)
}

pub spec fn Pour.has_free_casting(self, casting: Int) -> Bool {
  0 <= casting < @castings.size and @is_casting_free(casting)
}

pub fn Pour.casting_of(self, wax: Int) -> Int? {
  @matches.first_where(made => made.pairing.has_wax(wax))?.pairing.casting
}

pub fn Pour.free_waxes(self) -> List<Int> {
  positions(@waxes.size).filter(wax => @is_wax_free(wax))
}

pub fn Pour.free_castings(self) -> List<Int> {
  positions(@castings.size).filter(casting => @is_casting_free(casting))
}

pub fn positions(count: Size) -> List<Int> {
  claim every at in 0..count { result.count(it => it == at) == 1 }

  List.filled_by(count, at => Int(at))
}

// Castings that weren't numbered at the bench are numbered in order, after those that were.
pub fn Pour.casting_number(self, casting: Int) -> Int {
  if @castings[casting].number is some(number) { return number }
  highest = @castings.filter_map(it => it.number).max() else 0
  highest + @castings[..casting + 1].count(it => it.number is none)
}

pub fn Pour.wax_weight(self, pairing: Pairing) -> Int {
  pairing.waxes().sum(wax => Int(@waxes[wax].weight))
}

pub fn Pour.marking(self, casting: Int) -> Marking {
  claim result.legible == marks_on(self, casting) and result.blanks == blank_marks(self, casting)
  claim result.count() == marks_written(self, casting)

  Marking(@castings[casting].mark)
}

pub fn Pour.sections_on(self, casting: Int) -> Sections {
  claim (result == :one) == (marks_written(self, casting) < 2)
  claim (result == :several) == (marks_written(self, casting) > 2)

  sections_for(count_marks(@castings[casting].mark))
}

// What the casting's mark says about a pairing.
pub type Evidence = whole_mark | part_mark | no_mark | other_mark

pub fn Pour.evidence(self, pairing: Pairing) -> Evidence {
  spec shown = marks_on(self, pairing.casting)
  spec are_its_own = shown.all(
    mark => mark.could_be(mark_of(self, pairing.wax))
      or mark.could_be(mark_of(self, pairing.second else pairing.wax))
  )
  claim (result == :whole_mark) == (are_its_own and shown.any(mark => mark.is_whole()))
  claim (result == :other_mark) == not are_its_own
  claim (result == :no_mark) == shown.is_empty()

  marks = marks_in(@castings[pairing.casting].mark)
  if marks.is_empty() { return :no_mark }
  originals = pairing.waxes().map(wax => Mark(@waxes[wax].mark))
  if not marks.all(mark => originals.any(original => mark.could_be(original))) {
    return :other_mark
  }

  if marks.any(mark => mark.is_whole()) { :whole_mark } else { :part_mark }
}

pub fn Pour.can_confirm(self, pairing: Pairing) -> Bool {
  // She may match any pieces that are listed and free, whatever they weigh.
  spec has_free_casting =
    0 <= pairing.casting < @castings.size and @is_casting_free(pairing.casting)
  spec second = pairing.second else pairing.wax
  spec has_free_waxes = 0 <= pairing.wax < @waxes.size
    and @is_wax_free(pairing.wax)
    and 0 <= second < @waxes.size
    and @is_wax_free(second)

  claim result == (has_free_casting and has_free_waxes and pairing.second != some(pairing.wax))

  @is_unmatched(pairing)
    and not @is_replaced(pairing.wax)
    and not @is_replaced(pairing.second else pairing.wax)
}

pub fn Pour.is_unmatched(self, pairing: Pairing) -> Bool {
  pairing.is_within(@waxes.size, @castings.size)
    and not @matches.any(made => made.pairing.shares_piece(pairing))
}

// Does nothing if one of the pieces is already matched, as after a second click.
pub fn Pour.confirm(edit self, pairing: Pairing, verdict: Verdict) {
  claim if old @can_confirm(pairing) {
    @matches == old @matches + [Match { pairing, verdict }]
  } else {
    @matches == old @matches
  }

  claim @waxes == old @waxes and @castings == old @castings

  if @can_confirm(pairing) { @matches.push(Match { pairing, verdict }) }
}

// What either button does.
pub fn Pour.with_sound_matches(self, pairings: [Pairing]) -> Pour {
  claim result.waxes == @waxes and result.castings == @castings
  claim every made in @matches { result.matches.has(made) }
  claim every made in result.matches {
    @matches.has(made) or (pairings.has(made.pairing) and made.verdict == :sound)
  }

  // If they're free and share no piece, it adds each of them, and nothing else.
  claim if @can_confirm_all(pairings) {
    result.matches == @matches + pairings.map(pairing => Match { pairing, verdict: :sound })
  }

  var after = copy self
  for pairing in pairings { after.confirm(pairing, :sound) }
  after
}

spec fn Pour.can_confirm_all(self, pairings: [Pairing]) -> Bool {
  every later, pairing in pairings {
    @can_confirm(pairing)
      and every earlier in 0..later { not pairings[earlier].shares_piece(pairing) }
  }
}

// Brings a match over from the lists as they were. Its wax may have been replaced since she made
// it.
pub fn Pour.keep_match(edit self, made: Match) {
  proved require @is_unmatched(made.pairing)
  claim identical(self, Pour { ..old self, matches: @matches })
  claim @matches == old @matches + [made]

  @matches.push(made)
}

// Undoes the match that this casting is in.
pub fn Pour.unmatch(edit self, casting: Int) {
  claim every made in old @matches { @matches.has(made) == (made.pairing.casting != casting) }
  claim every made in @matches { (old @matches).has(made) }
  claim @waxes == old @waxes and @castings == old @castings

  // That frees its own pieces, and no others. A wax that has been replaced stays so.
  claim every other: Int {
    @is_casting_free(other) == ((old self).is_casting_free(other) or other == casting)
  }

  claim every wax: Int {
    spec was_its_own =
      (old @matches).any(made => made.pairing.casting == casting and made.pairing.has_wax(wax))
    @is_wax_free(wax)
      == ((old self).is_wax_free(wax) or (was_its_own and not (old self).is_replaced(wax)))
  }

  at = @matches.find_where(made => made.pairing.casting == casting) else return
  _ = @matches.remove(at)
}

pub fn Pour.rule_out(edit self, pairing: Pairing) {
  claim @matches == old @matches

  if @is_unmatched(pairing) and not @ruled_out.has(pairing) { @ruled_out.push(pairing) }
}

// Forgets what was ruled out for this casting.
pub fn Pour.reconsider(edit self, casting: Int) {
  claim @matches == old @matches

  @ruled_out.retain(pairing => pairing.casting != casting)
}

pub fn Pour.set_ticked(edit self, wax: Int, is_ticked: Bool) {
  claim identical(self, Pour { ..old self, ticked: @ticked })
  claim every other: Int {
    @ticked.has(other) == if other == wax { is_ticked } else { (old @ticked).has(other) }
  }

  if is_ticked { @ticked.add(wax) } else { @ticked.swap_remove(wax) }
}
