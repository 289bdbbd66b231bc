import test_tabs { css, open_tab }

with test_tabs

test "the castings' preview shows the whole of its heading Mark" {
  set_time_limit(120s)
  tab = open_tab("/")
  tab.resize(1280, 900)
  tab.click("Edit lists")
  tab.type("Weights after cutoff", List.filled_by(35, at => "D{at % 9 + 1} {900 + at}").join("\n"))
  heading = css("#bench-side th span", text: "Mark")
  expect tab.is_visible(heading) and not tab.overflows_horizontally(heading)
}
