import test_tabs { css, open_tab }
import ./helpers { enter_lists }

with test_tabs

test "a confirmed pair is stamped, revises every prediction and survives a reload" {
  tab = open_tab("/")
  tab.click("Confirm No. 2")
  tab.reload()
  expect tab.texts(css(".stamp")) == ["Confirmed"] and tab.count(css("#entry-0.confirmed")) == 1

  // The torso's 640 g is now multiplied by 2,010 ÷ 212, which is 9.48.
  expect tab.texts(css("#entry-3 .predicted")) == ["6,067 g"]
}

test "the hands wait until she picks one, and wait again if she undoes that" {
  tab = open_tab("/")
  tab.click("Confirm No. 2")
  tab.click("No. 7 is D3 Right hand")
  expect tab.texts(css("#entry-2.confirmed .bench-number")) == ["7"]
  expect tab.texts(css("#entry-1.proposed .bench-number")) == ["17"]
  tab.click("Undo the match of No. 7")
  expect tab.texts(css(".tied .bench-number")) == ["7", "17"]
  expect tab.texts(css(".confirmed .bench-number")) == ["2"]
}

test "a light casting needs her verdict" {
  tab = open_tab("/")
  expect tab.is_visible("Confirm No. 4") and not tab.is_visible("Confirm No. 13")
  tab.click("No. 13 is a short pour")
  expect tab.texts(css(".stamp")) == ["Short pour"]
  tab.click("Undo the match of No. 13")
  tab.click("No. 13 is sound, just light")
  expect tab.texts(css(".stamp")) == ["Confirmed"]
  expect tab.texts(css("#entry-3 .predicted")) == ["6,400 g"]
}

test "a proposal that's ruled out leaves both pieces over, until it's brought back" {
  tab = open_tab("/")
  tab.click("More for No. 3")
  tab.click("That's not it")
  expect tab.texts(css(".left-over .weight")) == ["640 g", "156 g", "6,020 g", "142 g"]
  tab.click("More for No. 3")
  tab.click("Bring back what I ruled out")
  expect tab.texts(css("#entry-3.proposed .bench-number")) == ["3"]
}

test "two tabs work on the same pour" {
  (first, second) = (open_tab("/"), open_tab("/"))
  first.click("Confirm No. 2")
  second.click("Confirm No. 8")
  expect first.texts(css(".confirmed .wax .tag")) == ["D1", "H1", "H2"]
  expect second.texts(css(".confirmed .wax .tag")) == ["D1", "H1", "H2"]
}

test "the buttons of a tie between two casts of an edition say which is which" {
  set_time_limit(120s)
  tab = enter_lists("Hare 1/8:\nA1 Head 100\nHare 2/8:\nA1 Head 102", "#1 A1 1000\n#2 A1 1020")
  tab.click("Match these lists")
  heads = ["A1 Head (Hare 1/8)", "A1 Head (Hare 2/8)"]
  expect tab.texts(css("button.option")) == [heads[0], heads[1], heads[0], heads[1]]
  tab.click("No. 1 is A1 Head (Hare 2/8)")
  expect tab.texts(css("figure h3")) == ["Fig. 1 Hare 1/8", "Fig. 2 Hare 2/8"]
  expect tab.texts(css(".readiness")) == ["Still to confirm", "Ready to weld"]
  expect tab.texts(css("#entry-0.proposed .bench-number")) == ["2"]
}

test "every other button that names a wax with a shared mark names its sculpture too" {
  set_time_limit(120s)
  tab = enter_lists(
    "Hare:\nA1 Head 100\nA2 Ear 9\nA3 Tail 5\nFox:\na-1 Head 102\nA2 Paw 8\nBrush 6",
    "#1 A1 700",
  )
  tab.click("Match these lists")
  expect tab.texts(css("button.option"))
    == ["A1 Head (Hare), but light…", "a-1 Head (Fox), but light…"]
  expect tab.is_visible("No. 1 is a-1 Head (Fox), but light")
  expect tab.is_visible("Match A2 Ear (Hare) by hand") and tab.is_visible("Match A3 Tail by hand")
  expect tab.texts(css(".part-name"))
    == ["A1 Head (Hare)", "A2 Ear (Hare)", "A3 Tail", "a-1 Head (Fox)", "A2 Paw (Fox)", "Brush"]
}
