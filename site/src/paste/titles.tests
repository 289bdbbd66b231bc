import ./bench_list { read_castings }
import ./sheet { Sheet }
import ./wax_list { read_waxes }

test "a total is passed over on both lists" {
  label = each("Total", "Subtotal", "Grand total", "GRAND TOTAL")
  sheet = Sheet { text: "{label}{each(" 1250", ": 1,250 g", "\t\t\t1.25\tkg")}" }
  expect read_waxes(sheet).headings == [sheet.text]
  expect read_castings(sheet, []).headings == [sheet.text]
}

test "a wax may be called Grand" {
  expect read_waxes(Sheet { text: "Grand 1250\nGrand Total Eclipse, Disc, 80" }).pieces.size == 2
}
