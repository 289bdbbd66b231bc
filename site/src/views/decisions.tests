import test_tabs { css, open_tab }

with test_tabs

test "a confirmed pair is stamped, revises every prediction and survives a reload" {
  tab = open_tab("/")
  tab.click("Confirm No. 2")
  tab.reload()
  expect tab.texts(css(".stamp")) == ["Confirmed"] and tab.count(css("#entry-0.confirmed")) == 1

  // The torso's 640 g is now multiplied by 2,010 ÷ 212, which is 9.48.
  expect tab.texts(css("#entry-3 .predicted")) == ["6,067 g"]
}

test "the hands wait until she picks one, and wait again if she undoes that" {
  tab = open_tab("/")
  tab.click("Confirm No. 2")
  tab.click("No. 7 is D3 Right hand")
  expect tab.texts(css("#entry-2.confirmed .bench-number")) == ["7"]
  expect tab.texts(css("#entry-1.proposed .bench-number")) == ["17"]
  tab.click("Undo the match of No. 7")
  expect tab.texts(css(".tied .bench-number")) == ["7", "17"]
  expect tab.texts(css(".confirmed .bench-number")) == ["2"]
}

test "a light casting needs her verdict" {
  tab = open_tab("/")
  expect tab.is_visible("Confirm No. 4") and not tab.is_visible("Confirm No. 13")
  tab.click("No. 13 is a short pour")
  expect tab.texts(css(".stamp")) == ["Short pour"]
  tab.click("Undo the match of No. 13")
  tab.click("No. 13 is sound, just light")
  expect tab.texts(css(".stamp")) == ["Confirmed"]
  expect tab.texts(css("#entry-3 .predicted")) == ["6,400 g"]
}

test "a proposal that's ruled out leaves both pieces over, until it's brought back" {
  tab = open_tab("/")
  tab.click("More for No. 3")
  tab.click("That's not it")
  expect tab.texts(css(".left-over .weight")) == ["640 g", "156 g", "6,020 g", "142 g"]
  tab.click("More for No. 3")
  tab.click("Bring back what I ruled out")
  expect tab.texts(css("#entry-3.proposed .bench-number")) == ["3"]
}

test "two tabs work on the same pour" {
  (first, second) = (open_tab("/"), open_tab("/"))
  first.click("Confirm No. 2")
  second.click("Confirm No. 8")
  expect first.texts(css(".confirmed .wax .tag")) == ["D1", "H1", "H2"]
  expect second.texts(css(".confirmed .wax .tag")) == ["D1", "H1", "H2"]
}
