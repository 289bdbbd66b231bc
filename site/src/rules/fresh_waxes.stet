// A section is a line of the wax list. It begins with a first wax, and each fresh wax that she
// records for it replaces the one before.
part of pour

pub data Fresh {
  line: Int,
  // The castings that were on the bench when she recorded it, so that they can't be from it.
  earlier_castings: Set<Int>,
  never_came_out: Bool = false,
}

fn Wax.is_named_like(self, other: Wax) -> Bool {
  @mark == other.mark and @sculpture == other.sculpture and @section == other.section
}

pub fn Pour.line_count(self) -> Size { @waxes.size - @fresh.size }

// The wax list as it was read.
pub fn Pour.lines(self) -> [Wax] { @waxes[..@line_count()] }

pub fn Pour.is_fresh(self, wax: Int) -> Bool { @line_count() <= wax < @waxes.size }

pub fn Pour.line_of(self, wax: Int) -> Int {
  if @is_fresh(wax) { @fresh[wax - @line_count()].line } else { wax }
}

// A section's first wax is wax 1.
pub fn Pour.wax_number(self, wax: Int) -> Int {
  if not @is_fresh(wax) { return 1 }
  line = @line_of(wax)
  2 + @fresh[..wax - @line_count()].count(it => it.line == line)
}

pub fn Pour.newest_wax(self, line: Int) -> Int {
  @line_count() + (@fresh.find_last_where(it => it.line == line) else return line)
}

pub fn Pour.is_replaced(self, wax: Int) -> Bool {
  claim result == any later in 0..@waxes.size { later > wax and @line_of(later) == @line_of(wax) }

  @newest_wax(@line_of(wax)) != wax
}

// One wax for each section, in the wax list's order.
pub fn Pour.newest_waxes(self) -> List<Int> {
  claim result.size == @line_count()
  claim every line, wax in result {
    0 <= wax < @waxes.size and @line_of(wax) == line and not @is_replaced(wax)
  }

  claim every line in 0..@line_count() { result.count(it => @line_of(it) == line) == 1 }
  claim every wax in 0..@waxes.size { result.count(it => it == wax) == Int(not @is_replaced(wax)) }

  var newest = List<Int>()
  for next in 0..@line_count() {
    invariant every wax in 0..@waxes.size {
      newest.count(it => it == wax) == Int(@line_of(wax) < next and not @is_replaced(wax))
    }

    newest.push(@newest_wax(next))
  }

  newest
}

pub fn Pour.never_came_out(self, wax: Int) -> Bool {
  @is_fresh(wax) and @fresh[wax - @line_count()].never_came_out
}

pub fn Pour.is_awaited(self, wax: Int) -> Bool {
  @is_fresh(wax) and @is_wax_free(wax) and not @never_came_out(wax)
}

pub fn Pour.is_scrap(self, made: Match) -> Bool {
  made.pairing.waxes().any(wax => @is_replaced(wax))
}

pub fn Pour.can_replace(self, wax: Int) -> Bool {
  0 <= wax < @waxes.size
    and not @is_replaced(wax)
    and not @is_awaited(wax)
    and not @matches.any(made => made.pairing.has_wax(wax) and made.verdict == :sound)
}

// Does nothing if the wax is sound, awaited or already replaced, as after a second click.
pub fn Pour.record_fresh_wax(edit self, replaced: Int, weight: Weight) {
  spec added = (old @waxes).size
  claim if old @can_replace(replaced) {
    @waxes == old @waxes + [Wax { ..(old @waxes)[replaced], weight, note: "" }]
      and @line_of(added) == (old self).line_of(replaced)
      and @is_awaited(added)
      and (every casting in 0..@castings.size { @was_listed_before(casting, added) })
      and every wax in 0..added {
        @is_replaced(wax) == ((old self).is_replaced(wax) or wax == replaced)
      }
  } else {
    identical(self, old self)
  }

  claim @matches == old @matches and @castings == old @castings and @ticked == old @ticked

  if not @can_replace(replaced) { return }
  earlier_castings = Set.of(positions(@castings.size))
  @keep_fresh_wax(Fresh { line: @line_of(replaced), earlier_castings }, weight)
}

// Adds a fresh wax whatever has become of the one before, as when the lists are edited.
pub fn Pour.keep_fresh_wax(edit self, take fresh: Fresh, weight: Weight) {
  proved require 0 <= fresh.line < @line_count()
  claim identical(self, Pour { ..old self, waxes: @waxes, fresh: @fresh })
  claim @fresh == old @fresh + [fresh]
  claim @waxes == old @waxes + [Wax { ..(old @waxes)[fresh.line], weight, note: "" }]

  @waxes.push(Wax { ..@waxes[fresh.line], weight, note: "" })
  @fresh.push(fresh)
}

pub fn Pour.say_never_came_out(edit self, wax: Int) {
  claim identical(self, Pour { ..old self, fresh: @fresh })
  claim every other: Int {
    @is_awaited(other) == ((old self).is_awaited(other) and other != wax)
      and @is_replaced(other) == (old self).is_replaced(other)
  }

  if @is_awaited(wax) { @fresh[wax - @line_count()].never_came_out = true }
}

pub fn Pour.can_take_back(self, wax: Int) -> Bool { @is_fresh(wax) and @is_wax_free(wax) }

// Does nothing unless it's a section's newest fresh wax, and in no match.
pub fn Pour.take_back(edit self, wax: Int) {
  // Every other wax keeps its section, its tick and its match, though the later ones move up.
  claim if old @can_take_back(wax) {
    @waxes.size == (old @waxes).size - 1
      and @matches
        == (old @matches).map(made => Match { ..made, pairing: made.pairing.after_removing(wax) })
      and every other in 0..(old @waxes).size {
        spec now = after_removing(other, wax)
        other == wax
          or (@waxes[now] == (old @waxes)[other]
            and @line_of(now) == (old self).line_of(other)
            and @ticked.has(now) == (old @ticked).has(other))
      }
  } else {
    identical(self, old self)
  }

  claim @castings == old @castings

  if not @can_take_back(wax) { return }
  at = wax - @line_count()
  @matches = @matches.map(made => Match { ..made, pairing: made.pairing.after_removing(wax) })
  @ruled_out = @ruled_out.filter(it => not it.has_wax(wax)).map(it => it.after_removing(wax))
  @ticked = Set.of(@ticked.keys().filter(it => it != wax).map(it => after_removing(it, wax)))
  _ = @fresh.remove(at)
  _ = @waxes.remove(wax)
}

// Where a wax is once another has been taken out of the list.
fn after_removing(wax: Int, removed: Int) -> Int {
  if wax > removed { wax - 1 } else { wax }
}

fn Pairing.after_removing(self, removed: Int) -> Pairing {
  Pairing {
    ..self,
    wax: after_removing(@wax, removed),
    second: @second.map(it => after_removing(it, removed)),
  }
}

// Whether the casting was already on the bench when this fresh wax was recorded.
pub fn Pour.was_listed_before(self, casting: Int, wax: Int) -> Bool {
  claim result == predates(self, casting, wax)

  @is_fresh(wax) and @fresh[wax - @line_count()].earlier_castings.has(casting)
}
