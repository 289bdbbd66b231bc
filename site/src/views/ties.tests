import json
import test_tabs { BrowserTab, css, open_tab }
import ../job { Job }
import ../paste/sheet { Sheet }

with test_tabs

fn open_pour(waxes: Str, castings: Str) -> BrowserTab {
  tab = open_tab("/")
  tab.store(
    :local,
    "wax-to-bronze",
    json.encode(Job {}.with_lists(Sheet { text: waxes }, Sheet { text: castings })),
  )
  tab
}

test "a tie between two sculptures says which wax is whose" {
  tab = open_pour("Hare, Head, 100\nFox, Head, 100", "1000")
  expect tab.texts(css(".tied .wax .name")) == ["Head (Hare)", "Head (Fox)"]
  tab.click("No. 1 is Head (Fox)")
  expect tab.texts(css(".readiness")) == ["Needs a fresh wax", "Ready to weld"]
}

test "picking a hand for a light casting asks for her verdict too" {
  tab = open_pour("A1 Left hand 40\nA2 Right hand 40", "400\n290")
  tab.click("No. 2 is A1 Left hand, but light")
  tab.click("It's a short pour")
  expect tab.texts(css(".standing")) == ["Short pour", "Proposed"]
}

test "a large tie offers the closest few, and only those are ruled out" {
  tab = open_pour(List.filled_by(8, at => "L{at} Leaf {1007 - at}").join("\n"), "10000")
  expect tab.texts(css(".option")) == [2, 3, 4, 5, 6, 7].map(at => "L{at} Leaf")
  expect tab.is_visible("or 2 more")
  tab.click("More for No. 1")
  tab.click("It's none of these")
  expect tab.texts(css(".option")) == ["L0 Leaf", "L1 Leaf"]
}

test "a pour of 120 identical leaves can still be worked through" {
  set_time_limit(120s)
  tab = open_pour(
    List.filled_by(120, at => "L{at} Leaf 50").join("\n"),
    "500\n".repeat(110) + "1030\n".repeat(5),
  )
  tab.click("No. 1 is L0 Leaf")
  expect tab.count(css(".wax")) == 120 and tab.count(css(".casting")) == 115
  expect tab.is_visible("1 of 120 waxes confirmed")
}
