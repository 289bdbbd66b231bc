import test_tabs { css, open_tab }
import ./helpers { enter_lists }

with test_tabs

test "the castings' preview shows the whole of its heading Mark" {
  set_time_limit(120s)
  tab = open_tab("/")
  tab.resize(1280, 900)
  tab.click("Edit lists")
  tab.type("Weights after cutoff", List.filled_by(35, at => "D{at % 9 + 1} {900 + at}").join("\n"))
  heading = css("#bench-side th span", text: "Mark")
  expect tab.is_visible(heading) and not tab.overflows_horizontally(heading)
}

test "neither preview cuts off a heading or an ordinary cell, however wide the window is" {
  set_time_limit(120s)
  tab = enter_lists("Hare:\nBASE, Rock, 10,200 g", "#135 A1+BASE 102,440 g rough")
  var cut_off = List<Text>()
  for width in [1920, 1280, 800, 360] {
    tab.resize(width, 900)
    for side in ["#wax-side", "#bench-side"] {
      for at in 1..=4 {
        cells = [css("{side} th:nth-child({at}) span"), css("{side} td:nth-child({at})")]
        for cell in cells.filter(it => tab.overflows_horizontally(it)) {
          cut_off.push("{tab.texts(cell).join("")} at {width}")
        }
      }
    }
  }

  expect cut_off == []
}
