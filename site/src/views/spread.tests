import test_tabs { css, open_tab, role }

with test_tabs

test "the index tabs share out the entries" {
  tab = open_tab("/")
  tab.click("Confirmed 0")
  expect tab.is_visible("Nothing has been confirmed yet.")
  tab.click("Confirm the 14 where mark and weight agree")
  expect tab.texts(role(:tab)) == ["All 26", "To decide 10", "Left over 2", "Confirmed 14"]
  tab.click("Left over 2")
  expect tab.texts(css(".entry .weight")) == ["156 g", "142 g"]
  tab.click(css(".part-name", text: "D1 Head"))
  expect tab.is_focused(css("#entry-0"))
}

test "a double click doesn't confirm the entry that moves up" {
  tab = open_tab("/")
  tab.resize(1280, 900)
  tab.click("To decide 24")
  place = tab.bounding_box("Confirm No. 3")
  tab.double_click("Confirm No. 3")
  expect tab.is_visible("Confirmed 1") and tab.bounding_box("Confirm No. 19") == place
}
