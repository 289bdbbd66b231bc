import test_tabs { css, open_tab }

with test_tabs

test "a whole step is taken back and redone, by button or by key" {
  tab = open_tab("/")
  expect tab.is_disabled("Undo the last step")
  tab.click("Confirm No. 3")
  tab.click("Confirm the 14 where mark and weight agree")
  tab.press("ctrl+z")
  expect tab.texts(css(".confirmed .bench-number")) == ["3"]
  tab.click("Redo")
  expect tab.count(css(".confirmed")) == 15
}

test "the sample asks before it replaces her work, and that can be undone" {
  tab = open_tab("/")
  tab.click("Confirm No. 3")
  tab.click("Sample")
  tab.click("Load the sample")
  expect tab.count(css(".confirmed")) == 0
  tab.click("Undo the last step")
  expect tab.texts(css(".confirmed .bench-number")) == ["3"]
}

test "Undo can't erase another tab's work" {
  (tab, other) = (open_tab("/"), open_tab("/"))
  tab.click("Confirm No. 3")
  other.click("Confirm No. 2")
  expect tab.is_disabled("Undo the last step") and not other.is_disabled("Undo the last step")
}

test "she's told if the sample stands in for a saved pour that can't be read" {
  (tab, warning) = (open_tab("/"), "The saved pour couldn't be read.")
  expect not tab.is_visible(warning)
  tab.store(:local, "wax-to-bronze", "cut short")
  tab.reload()
  expect tab.is_visible(warning)
}
