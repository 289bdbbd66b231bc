import test_tabs { css, open_tab }
import ./helpers { enter_lists }

with test_tabs

test "the castings' preview shows the whole of its heading Mark" {
  set_time_limit(120s)
  tab = open_tab("/")
  tab.resize(1280, 900)
  tab.click("Edit lists")
  tab.type("Weights after cutoff", List.filled_by(35, at => "D{at % 9 + 1} {900 + at}").join("\n"))
  heading = css("#bench-side th span", text: "Mark")
  expect tab.is_visible(heading) and not tab.overflows_horizontally(heading)
}

test "neither preview cuts off a heading or an ordinary cell, however wide the window is" {
  set_time_limit(120s)
  tab = enter_lists("Hare:\nBASE, Rock, 10,200 g", "#135 A1+BASE 102,440 g rough")
  var cut_off = List<Text>()
  for width in [1920, 1280, 800, 360] {
    tab.resize(width, 900)
    for side in ["#wax-side", "#bench-side"] {
      for at in 1..=4 {
        cells = [css("{side} th:nth-child({at}) span"), css("{side} td:nth-child({at})")]
        for cell in cells.filter(it => tab.overflows_horizontally(it)) {
          cut_off.push("{tab.texts(cell).join("")} at {width}")
        }
      }
    }
  }

  expect cut_off == []
}

test "the preview names each sculpture, with its count of sections" {
  set_time_limit(120s)
  tab = enter_lists(
    "Mark, Section, Sculpture, Weight\nA1, Head, Hare, 100\nA2, Body, Hare, 500\nA3, Ear, Hair, 20",
    "",
  )
  named = css(".sculptures li")
  expect tab.texts(named) == ["Hare: 2 sections", "Hair: 1 section"]

  rows = "2041\tA1\tHead\t100\n2041\tA2\tBody\t500"
  tab.type("Wax room's list", "Sculpture\tMark\tSection\tWeight\n{rows}")
  expect tab.texts(named) == ["2041: 2 sections"]
  tab.type("Wax room's list", rows)
  expect tab.texts(named) == ["A1: 1 section", "A2: 1 section"]
  tab.type("Wax room's list", "Hare, Head, 100\nUrn, Lid, 55\nHARE, Ear, 20")
  expect tab.texts(named) == ["Hare: 2 sections", "Urn: 1 section"]
}

test "every section under a heading is counted, and ordered if it's missing" {
  set_time_limit(120s)
  waxes = "Hare:\nA1\tHead\t100\nA2\tBody\t\t500\nA3, Hare, Tail, 15\nGrand total 615"
  tab = enter_lists(waxes, "#1 A1 1000")
  expect tab.texts(css(".sculptures li")) == ["Hare: 3 sections"]
  tab.click("Match these lists")
  tab.click("Confirm No. 1")
  expect tab.texts(css(".readiness")) == ["Needs a fresh wax"]
  expect tab.texts(css("#order td:not(:last-child)"))
    == ["Body", "A2", "Hare", "No casting", "Tail", "A3", "Hare", "No casting"]
}

test "so is every section of a spreadsheet that has its sculptures first" {
  set_time_limit(120s)
  waxes = "HARE\t\tEar\t20\nHARE\tA1\tHead\t100\nHARE\tLFL\tLeft foreleg\t60\n\tA2\tBody\t500"
  tab = enter_lists(waxes, "#1 A1 1000")
  expect tab.texts(css(".sculptures li")) == ["HARE: 4 sections"]
  tab.click("Match these lists")
  tab.click("Confirm No. 1")
  expect tab.texts(css("#order td:nth-child(1)")) == ["Ear", "Left foreleg", "Body"]
  expect tab.texts(css("#order td:nth-child(2)")) == ["", "LFL", "A2"]
}
