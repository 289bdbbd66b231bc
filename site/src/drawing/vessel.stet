// A sculpture that isn't any known kind of body is drawn as a vessel, cut into rings.
import ./shape { Shape, canvas_width }

// The vessel's radius at even steps, from its lip to its foot.
const profile = [48.0, 30.0, 40.0, 68.0, 80.0, 76.0, 62.0, 40.0, 26.0, 46.0]
const center = canvas_width / 2
const gap = 14
const least_height = 14

// Returns a ring for each weight from the top down, and the height of them all. Heavier is taller.
pub fn rings(weights: [Int]) -> (List<Shape>, Int) {
  sizes = weights.map(weight => F64(weight).sqrt())
  heights = sizes.map(size => (240.0 * size / sizes.sum()).to_int_clamped(least_height))
  var shapes = List<Shape>(), above = 0
  for at, height in heights {
    shapes.push(ring(at, above, above + height, heights.sum()))
    above += height
  }

  (shapes, above + gap * (weights.size + 2))
}

fn ring(at: Int, top: Int, bottom: Int, whole: Int) -> Shape {
  levels = List.filled_by(17, step => top + (bottom - top) * step / 16)
  right = levels.map(y => point(1.0, y, whole)).join(" L")
  left = levels.reversed().map(y => point(-1.0, y, whole)).join(" L")
  (rim_left, rim_right) = (point(-1.0, top, whole), point(1.0, top, whole))
  wall = "M{right} Q{center} {bottom + 14} {left} Q{center} {top + 14} {rim_right}Z"
  opening = "M{rim_left} Q{center} {top - 10} {rim_right} Q{center} {top + 14} {rim_left}Z"

  (side, middle, drop) =
    (if at % 2 == 0 { 1 } else { -1 }, (top + bottom) / 2 + 6, gap * (at + 1) + 6)
  Shape {
    outline: "{wall} {opening}",
    shift: (0, drop),
    anchor: (center + side * 16, middle),
    balloon: (center + side * 108, middle + drop - 8),
  }
}

fn point(side: F64, y: Int, whole: Int) -> Text {
  "{(F64(center) + side * radius(F64(y) / F64(whole))).to_fixed(1)} {y}"
}

// A Catmull-Rom curve through the profile, where `depth` runs from 0 to 1.
fn radius(depth: F64) -> F64 {
  last = profile.size - 1
  step = (depth * F64(last)).floor().to_int_clamped(0, last - 1)
  t = depth * F64(last) - F64(step)
  (a, b, c, d) =
    (profile[max(step - 1, 0)], profile[step], profile[step + 1], profile[min(step + 2, last)])
  b + t * (c - a + t * (2.0 * a - 5.0 * b + 4.0 * c - d + t * (3.0 * (b - c) + d - a))) / 2.0
}
