// Makes an exploded diagram of a sculpture, from nothing but its sections' names and weights.
import ../rules/pour { Wax, positions }
import ./beast
import ./bird
import ./figure
import ./shape { Shape, Slot, canvas_height }
import ./vessel

// It has a shape for each section, in the same order.
pub data Diagram { shapes: List<Shape>, height: Int }

const bodies: List<List<Slot>> = [figure.slots, beast.slots, bird.slots]
const tray_columns = 4
const tray_row_height = 56

// Uses the body that has a place for the most sections, if that's over half of them.
pub fn draw(sections: [Wax]) -> Diagram {
  body = bodies.min_by(slots => count_unseated(slots, sections)) else panic("there are bodies")
  if count_unseated(body, sections) * 2 < sections.size {
    draw_body(body, sections)
  } else {
    draw_vessel(sections)
  }
}

fn count_unseated(slots: [Slot], sections: [Wax]) -> Int {
  seat(slots, sections).count(seats => seats.is_empty())
}

fn draw_vessel(sections: [Wax]) -> Diagram {
  weights = sections.map(wax => Int(wax.weight))
  starts_at_foot =
    sections is [first, ..] and mentions(words_of(first), "base foot bottom plinth") > 0
  (shapes, height) = vessel.rings(if starts_at_foot { weights.reversed() } else { weights })
  Diagram {
    shapes: if starts_at_foot { shapes.reversed() } else { shapes },
    height: max(height, canvas_height),
  }
}

// A section that has no place on the body is laid on a tray below it.
fn draw_body(slots: [Slot], sections: [Wax]) -> Diagram {
  seating = seat(slots, sections)
  empty = empty_slots(slots, seating.flat_map(seats => seats))
  var shapes = List<Shape>(), on_tray = 0
  for seats in seating {
    if seats.is_empty() {
      shapes.push(tray_block(on_tray))
      on_tray += 1
    } else {
      shapes.push(combine(seats.map(at => slots[at]), empty))
    }
  }

  Diagram { shapes, height: canvas_height + on_tray.ceil_div(tray_columns) * tray_row_height }
}

fn empty_slots(slots: [Slot], taken: [Int]) -> List<Slot> {
  slots.filter(
    slot => not taken.any(at => slots[at] == slot or slots[at].covers == some(slot.name))
  )
}

// Makes one shape of a section's own slots and the empty ones that join them.
fn combine(own: [Slot], empty: [Slot]) -> Shape {
  attached = empty.filter(slot => own.any(it => slot.joins == some(it.name)))
  (across, down) = (own.sum(it => it.shape.shift.0), own.sum(it => it.shape.shift.1))
  Shape {
    ..own[0].shape,
    outline: (own + attached).map(slot => slot.shape.outline).join(" "),
    shift: (across / own.size, down / own.size),
  }
}

// Returns the slots that each section takes. A plural, such as "hind legs", may take several.
fn seat(slots: [Slot], sections: [Wax]) -> List<List<Int>> {
  var seating = List<List<Int>>(), free = positions(slots.size)
  for section in sections {
    words = words_of(section)
    singulars = words.filter_map(word => singular_of(word))
    either = copy words + copy singulars
    named = free.filter(at => mentions(either, slots[at].nouns) > 0)
    most_hints = named.map(at => mentions(words, slots[at].hints)).max()
    var seats = named.filter(at => some(mentions(words, slots[at].hints)) == most_hints)
    if not seats.any(at => mentions(singulars, slots[at].nouns) > 0) { seats.truncate(1) }
    free.retain(at => not seats.has(at))
    seating.push(seats)
  }

  seating
}

fn words_of(wax: Wax) -> List<Text> {
  wax.section.lower_ascii().split_in(ascii_set(" ,.-/()")).map(word => "{word}")
}

fn singular_of(word: Str) -> Text? {
  if word == "feet" { "foot" } else { "{try word.strip_suffix("s")}" }
}

fn mentions(words: [Text], vocabulary: Str) -> Int {
  vocabulary.words().list().count(known => words.has(known))
}

fn tray_block(at: Int) -> Shape {
  (x, y) = (8 + at % tray_columns * 63, canvas_height + at / tray_columns * tray_row_height)
  Shape {
    outline: "M{x} {y + 28} l10 -8 h26 v22 l-10 8 h-26Z",
    anchor: (x + 18, y + 35),
    balloon: (x + 46, y + 12),
  }
}
