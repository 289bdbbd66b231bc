import test_tabs { css, open_tab }

with test_tabs

test "a missing wax can be matched with a stray, as a short pour" {
  tab = open_tab("/")
  tab.click("Match S3 Right antler by hand")
  expect tab.is_disabled("Match as sound") and tab.is_disabled("Match as a short pour")
  tab.type("Casting", "No. 23, 142 g")
  expect tab.texts(css(".reading"))
    == ["It should weigh 1,560 g, and is off by −90.9%. That's light, so it may be a short pour."]
  tab.click("Match as a short pour")
  expect tab.texts(css(".stamp")) == ["Short pour"] and tab.count(css(".left-over")) == 0
}

test "a joined match by hand takes a wax away from its proposal" {
  tab = open_tab("/")
  tab.click("More for No. 2")
  tab.click("Match by hand…")
  tab.type("Still joined to", "D4 Torso, Dancer")
  tab.click("Match as sound")
  expect tab.texts(css(".confirmed .tag")) == ["D1", "D4", "d-1"]
  expect tab.texts(css(".stamp")) == ["Confirmed"]
  expect tab.texts(css(".left-over .bench-number")) == ["3", "23"]
}

test "a wax can't be joined to itself, and canceling changes nothing" {
  tab = open_tab("/")
  tab.click("More for No. 2")
  tab.click("Match by hand…")
  tab.type("Still joined to", "D1 Head, Dancer")
  expect tab.is_visible("A wax can't be joined to itself.") and tab.is_disabled("Match as sound")
  tab.click("Cancel")
  expect tab.count(css(".confirmed")) == 0
}

test "a piece that another tab confirms meanwhile can't be matched again" {
  (tab, other) = (open_tab("/"), open_tab("/"))
  tab.click("Match S3 Right antler by hand")
  tab.type("Casting", "No. 2, 2,010 g")
  expect not tab.is_disabled("Match as sound")
  other.click("Confirm No. 2")
  expect not tab.is_visible("Match as sound")
}
