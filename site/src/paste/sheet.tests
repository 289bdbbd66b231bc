import ./bench_list { read_castings }
import ./wax_list { read_waxes }

const typed_lines: List<Text> = [
  "Hare:", "A1 Head 100", "A2, Body, 1,500 g, patched", "A3;Ear;20", "A4 | Paw | 2 lb 8 oz",
  "A5,Hare,Panel 2,340", "A6 Tail", "Mark, Section, Weight (kg)", "Total 1250", "#1 A1 1000",
  "No. 2; A?; 2,05kg", "3. A2 950 rough", "950", "- 950", ",800", "#4 A1 960 check:",
]

test "a typed list is read the same, however its lines are indented with tabs" (
  drawn: List<(u8, u8)>,
) {
  lines = drawn.map(((line, _)) => typed_lines[Int(line) % typed_lines.size])
  indented = drawn.map(
    ((line, indent)) => ["", "\t", "\t\t\t\t", " \t "][indent % 4]
      + typed_lines[Int(line) % typed_lines.size]
  )

  (plain, tabbed) = (Sheet { text: lines.join("\n") }, Sheet { text: indented.join("\n") })
  expect read_waxes(tabbed) == read_waxes(plain)
  expect read_castings(tabbed, []) == read_castings(plain, [])
}
