// What a parts diagram is made of.

pub const canvas_width = 260
pub const canvas_height = 336

// A section's outline is an SVG path, drawn where it would be once welded. `shift` pulls it away
// from its neighbors. Its number goes in a balloon, with a line to the `anchor` on the outline.
pub data Shape {
  outline: Text,
  shift: (Int, Int) = (0, 0),
  anchor: (Int, Int),
  balloon: (Int, Int),
}

// A place on a body, for a section whose name has one of the `nouns`. `hints` tell it from similar
// places. If no section takes it, it's drawn as part of the slot that it `joins`, unless a
// slot that `covers` it is taken.
pub data Slot {
  name: Text,
  nouns: Text,
  hints: Text = "",
  joins: Text? = none,
  covers: Text? = none,
  shape: Shape,
}
