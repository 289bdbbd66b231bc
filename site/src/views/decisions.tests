import test_tabs { css, open_tab }
import ./helpers { copy_order, enter_lists, open_taught_hare, read_entries }

with test_tabs

test "a confirmed pair is stamped, revises every prediction and survives a reload" {
  tab = open_tab("/")
  tab.click("Confirm No. 2")
  tab.reload()
  expect tab.texts(css(".stamp")) == ["Confirmed"] and tab.count(css("#entry-0.confirmed")) == 1

  // The torso's 640 g is now multiplied by 2,010 ÷ 212, which is 9.48.
  expect tab.texts(css("#entry-3 .predicted")) == ["6,067 g"]
}

test "the hands wait until she picks one, and wait again if she undoes that" {
  tab = open_tab("/")
  tab.click("Confirm No. 2")
  tab.click("No. 7 is D3 Right hand")
  expect tab.texts(css("#entry-2.confirmed .bench-number")) == ["7"]
  expect tab.texts(css("#entry-1.proposed .bench-number")) == ["17"]
  tab.click("Undo the match of No. 7")
  expect tab.texts(css(".tied .bench-number")) == ["7", "17"]
  expect tab.texts(css(".confirmed .bench-number")) == ["2"]
}

test "a light casting needs her verdict" {
  tab = open_tab("/")
  expect tab.is_visible("Confirm No. 4") and not tab.is_visible("Confirm No. 13")
  tab.click("No. 13 is a short pour")
  expect tab.texts(css(".stamp")) == ["Short pour"]
  tab.click("Undo the match of No. 13")
  tab.click("No. 13 is sound, just light")
  expect tab.texts(css(".stamp")) == ["Confirmed"]
  expect tab.texts(css("#entry-3 .predicted")) == ["6,400 g"]
}

test "a proposal that's ruled out leaves both pieces over, until it's brought back" {
  tab = open_tab("/")
  tab.click("More for No. 3")
  tab.click("That's not it")
  expect tab.texts(css(".left-over .weight")) == ["640 g", "156 g", "6,020 g", "142 g"]
  tab.click("More for No. 3")
  tab.click("Bring back what I ruled out")
  expect tab.texts(css("#entry-3.proposed .bench-number")) == ["3"]
}

test "two tabs work on the same pour" {
  (first, second) = (open_tab("/"), open_tab("/"))
  first.click("Confirm No. 2")
  second.click("Confirm No. 8")
  expect first.texts(css(".confirmed .wax .tag")) == ["D1", "H1", "H2"]
  expect second.texts(css(".confirmed .wax .tag")) == ["D1", "H1", "H2"]
}

test "the buttons of a tie between two casts of an edition say which is which" {
  set_time_limit(120s)
  tab = enter_lists("Hare 1/8:\nA1 Head 100\nHare 2/8:\nA1 Head 102", "#1 A1 1000\n#2 A1 1020")
  tab.click("Match these lists")
  heads = ["A1 Head (Hare 1/8)", "A1 Head (Hare 2/8)"]
  expect tab.texts(css("button.option")) == [heads[0], heads[1], heads[0], heads[1]]
  tab.click("No. 1 is A1 Head (Hare 2/8)")
  expect tab.texts(css("figure h3")) == ["Fig. 1 Hare 1/8", "Fig. 2 Hare 2/8"]
  expect tab.texts(css(".readiness")) == ["Still to confirm", "Ready to weld"]
  expect tab.texts(css("#entry-0.proposed .bench-number")) == ["2"]
}

test "every other button that names a wax with a shared mark names its sculpture too" {
  set_time_limit(120s)
  tab = enter_lists(
    "Hare:\nA1 Head 100\nA2 Ear 9\nA3 Tail 5\nFox:\na-1 Head 102\nA2 Paw 8\nBrush 6",
    "#1 A1 700",
  )
  tab.click("Match these lists")
  expect tab.texts(css("button.option"))
    == ["A1 Head (Hare), but light…", "a-1 Head (Fox), but light…"]
  expect tab.is_visible("No. 1 is a-1 Head (Fox), but light")
  expect tab.is_visible("Match A2 Ear (Hare) by hand") and tab.is_visible("Match A3 Tail by hand")
  expect tab.texts(css(".part-name"))
    == ["A1 Head (Hare)", "A2 Ear (Hare)", "A3 Tail", "a-1 Head (Fox)", "A2 Paw (Fox)", "Brush"]
}

test "a short pour whose mark two sculptures share is proposed for the wax that it could be" {
  tab = open_taught_hare("Owl:\n1 Head 110\nFox:\n1 Body 1500", "#4 1 13800")
  expect read_entries(tab, "proposed") == ["Body", "1,500 g", "4", "−8.0%"]
  expect tab.has_text(css(".flagged .remark"), "Possible short pour: it's 1,200 g light.")
  expect copy_order(tab) == "Fresh waxes needed:\n1 Head, Owl (no casting)"
}

test "an exact join beats the other pairs that have its marks" {
  tab = open_taught_hare(
    "Owl:\n1 Head 110\n2 Body 400\nFox:\n1 Head 300\n2 Body 1500",
    "#4 1+2 5100",
  )
  expect read_entries(tab, "proposed") == ["Head", "110 g", "Body", "400 g", "4", "0.0%"]
  expect copy_order(tab)
    == "Fresh waxes needed:\n1 Head, Fox (no casting)\n2 Body, Fox (no casting)"
}

test "a short pour still ties between an edition's like waxes" {
  tab = open_taught_hare("Owl 1:\nB1 Wing 200\nOwl 2:\nB1 Wing 215", "#4 B1 1500")
  expect tab.texts(css(".option")) == ["B1 Wing (Owl 1), but light…", "B1 Wing (Owl 2), but light…"]
}

test "a tie's button says when it's heavy" {
  tab = open_taught_hare("Owl 1:\nB1 Wing 200\nOwl 2:\nB1 Wing 200", "#4 B1 2000\n#5 B1 2900")
  expect tab.count(css(".tied")) == 1
  expect tab.texts(css(".option")) == [
    "B1 Wing (Owl 1)",
    "B1 Wing (Owl 2)",
    "B1 Wing (Owl 1), but heavy",
    "B1 Wing (Owl 2), but heavy",
  ]
  tab.click("No. 5 is B1 Wing (Owl 2), but heavy")
  expect tab.texts(css("#entry-4.confirmed .deviation.off")) == ["+45.0%"]
}
