import ../rules/pour { Wax }
import ./helpers { DrawnMark, Separator }
import ./sheet { Sheet }
import ./wax_list { read_waxes }

type Beast = hare | fox | stag

// A guest is a line that names a sculpture. It's refused under any other's heading.
type WaxLine = heading(Beast) | section(DrawnMark, Separator) | guest(Beast)

test "a section that's listed by mark and name belongs to the heading above it" (
  lines: List<WaxLine>,
) {
  section = each("Rock", "Left foreleg", "P2")
  var text = "hare:", heading = Beast.hare, expected = List<Wax>()
  for line in lines {
    match line {
      :heading(beast) => {
        text.add("\n{beast.name}:")
        heading = beast
      }
      :section(mark, separator) => {
        text.add("\n{mark.written()}{separator.text}{section}{separator.text}60")
        expected.push(Wax {
          mark: mark.written(),
          sculpture: heading.name,
          section,
          weight: 60_000,
        })
      }
      :guest(beast) => {
        text.add("\nG1, {beast.name}, Tail, 20")
        if beast != heading { continue }
        expected.push(Wax { mark: "G1", sculpture: beast.name, section: "Tail", weight: 20_000 })
      }
    }
  }

  expect read_waxes(Sheet { text }).pieces == expected
}
