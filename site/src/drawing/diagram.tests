fn named(names: [Str]) -> List<Wax> {
  names.map(section => Wax { mark: "", sculpture: "", section, weight: 1000 })
}

fn seat_names(slots: [Slot], names: [Str]) -> List<Text> {
  seat(slots, named(names)).map(seats => seats.map(at => slots[at].name).join(" + "))
}

test "sections find their places by name" {
  expect seat_names(figure.slots, ["Hand (R)", "L. hand", "Feet", "Third hand", "Lyre"])
    == ["right hand", "left hand", "left foot + right foot", "", ""]
  expect seat_names(beast.slots, ["Hind legs", "Right front leg"])
    == ["left hind leg + right hind leg", "right foreleg"]
}

test "wings make it a bird, whose neck goes with its head unless it's a section" {
  head = draw(named(["Head", "Body", "Wings"])).shapes[0]
  expect head.outline == "{bird.slots[0].shape.outline} {bird.slots[1].shape.outline}"
  expect draw(named(["Head", "Neck", "Wings"])).shapes[0] == bird.slots[0].shape
}

test "a figure only wears a skirt if one is listed, and that hides its hips" {
  (torso, hips) = (figure.slots[1].shape.outline, figure.slots[2].shape.outline)
  expect draw(named(["Torso", "Arms"])).shapes[0].outline == "{torso} {hips}"
  expect draw(named(["Torso", "Skirt"])).shapes[0].outline == torso
}

test "a vessel that's listed from its foot still stands on it" {
  shapes = draw(named(["Base", "Bowl", "Lid"])).shapes
  expect shapes[0].anchor.1 > shapes[1].anchor.1 > shapes[2].anchor.1
}

test "every section gets a balloon of its own, inside the picture" (picks: List<u8>) {
  names = [
    "Head", "Left arm", "Hand", "Leg", "Wing", "Tail", "Neck", "Body", "Foot", "Antler", "Base",
    "Lyre",
  ]
  diagram = draw(named(picks.map(pick => names[pick % 12])))
  expect diagram.shapes.size == picks.size
  for at, drawn in diagram.shapes {
    (x, y) = drawn.balloon
    expect 11 <= x <= 249 and 11 <= y <= diagram.height - 11
    expect diagram.shapes[..at].all(
      other => max((other.balloon.0 - x).abs(), (other.balloon.1 - y).abs()) >= 22
    )
  }
}
