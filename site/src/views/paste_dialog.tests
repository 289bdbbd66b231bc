import test_tabs { css, open_tab }
import ./helpers { enter_lists, job_of, open_job, open_pour, read_entries }

with test_tabs

test "a pasted pour is previewed, matched and kept" {
  set_time_limit(120s)
  tab = open_tab("/")
  tab.click("Confirm No. 2")
  tab.click("New pour")
  expect tab.is_disabled("Match these lists")
    and tab.is_visible("This will undo 1 confirmed match.")
  tab.type(
    "Wax room's list",
    "Mark\tSculpture\tPart\tWeight\nA1\tHare\tHead\t100\nA2\tHare\tBody\t450",
  )
  tab.type("Weights after cutoff", "4.4 pitted\n#7 a1 1010 g")
  tab.type("Bronze unit", "kg")
  expect tab.texts(css("#wax-side td"))
    == ["A1", "Hare", "Head", "100 g", "A2", "Hare", "Body", "450 g"]
  expect tab.texts(css("#bench-side td"))
    == ["8", "", "4.400 kg", "pitted", "7", "a1", "1.010 kg", ""]
  tab.click("Match these lists")
  tab.reload()
  expect tab.texts(css(".proposed .bench-number")) == ["7", "8"]
  expect tab.texts(css(".predicted")) == ["1.000 kg", "4.500 kg"]
  expect tab.texts(css(".deviation")) == ["+1.0%", "−2.2%"]
}

test "a casting that turns up later is added without disturbing her matches" {
  set_time_limit(120s)
  tab = open_tab("/")
  tab.click("Confirm the 14 where mark and weight agree")
  tab.click("Edit lists")
  tab.type("Weights after cutoff", "1470\n{tab.value("Weights after cutoff")}")
  expect tab.texts(css(".caution")).join("") == ""
  tab.click("Match these lists")
  expect tab.count(css(".confirmed")) == 14 and tab.texts(css("#entry-0 .bench-number")) == ["2"]
  expect tab.texts(css("#entry-19.proposed .bench-number")) == ["27"]
}

test "a line that can't be read holds up the lists, and Escape doesn't lose them" {
  set_time_limit(120s)
  tab = open_tab("/")
  tab.click("New pour")
  tab.type("Wax room's list", "A1 Head 100\nA2 Body")
  expect tab.texts(css(".problems li")) == ["Line 2, “A2 Body”, has no weight that can be read."]
  expect tab.is_disabled("Match these lists")
  tab.press("escape")
  tab.click("Keep editing")
  expect tab.value("Wax room's list") == "A1 Head 100\nA2 Body"
  tab.click("Cancel")
  tab.click("Discard")
  expect not tab.is_visible("Match these lists") and tab.count(css(".wax")) == 27
}

test "kilograms that are pasted as grams are queried" {
  set_time_limit(120s)
  tab = open_tab("/")
  tab.click("New pour")
  tab.type("Wax room's list", "A1 Head 100")
  tab.type("Weights after cutoff", "0.98")
  expect tab.has_text(css(".caution"), "check the units")
  tab.type("Bronze unit", "kg")
  expect not tab.has_text(css("dialog"), "check the units")
}

test "she's warned before she overwrites another tab's lists" {
  set_time_limit(120s)
  (tab, other) = (open_tab("/"), open_tab("/"))
  tab.click("Edit lists")
  other.click("Edit lists")
  other.type("Weights after cutoff", "500")
  other.click("Match these lists")
  expect tab.is_visible("Another tab has changed the lists. This will replace them.")
}

test "no fresh wax is called for before anything has been weighed" {
  set_time_limit(120s)
  tab = open_tab("/")
  expect tab.is_visible("Needs a fresh wax")
  tab.click("Edit lists")
  tab.type("Weights after cutoff", "")
  tab.click("Match these lists")
  expect not tab.is_visible("Needs a fresh wax") and tab.is_visible("Add the weights")
}

test "a hare isn't ready while its sections with lettered marks are missing" {
  set_time_limit(120s)
  tab = enter_lists("Hare:\nA1, Head, 100\nLFL, Left foreleg, 60\nBASE, Rock, 400", "#1 A1 1000")
  tab.click("Match these lists")
  tab.click("Confirm No. 1")
  expect tab.texts(css("figure h3")) == ["Fig. 1 Hare"]
  expect tab.texts(css(".readiness")) == ["Needs a fresh wax"]
  expect tab.texts(css("#order td:not(:last-child)"))
    == ["Left foreleg", "LFL", "Hare", "No casting", "Rock", "BASE", "Hare", "No casting"]
}

test "lettered marks on the bench tell two forelegs apart" {
  set_time_limit(120s)
  tab = enter_lists("Hare:\nLFL, Left foreleg, 60\nRFL, Right foreleg, 61", "#1 RFL 600 g\nlfl 610")
  expect tab.texts(css(".problems li")) == []
  tab.click("Match these lists")
  expect tab.texts(css(".proposed .wax .tag")) == ["LFL", "RFL"] and tab.count(css(".tied")) == 0
  expect tab.texts(css(".proposed .bench-number")) == ["2", "1"]
  expect tab.texts(css(".deviation")) == ["+1.7%", "−1.6%"]
  expect tab.texts(css(".evidence")) == ["mark", "mark"]
}

test "a number in a note holds up its line until the weight has a unit" {
  set_time_limit(120s)
  waxes = "Heron:\nH3 Body 760\nH4 Left wing 410 thin in 2 places"
  tab = enter_lists(waxes, "#1 H3 7600\n#2 - 4100")
  expect tab.texts(css(".problems li")) == [
    "Line 3, “H4 Left wing 410 thin in 2 places”, has two numbers that could be its weight. "
      + "Put a unit after just the right one.",
  ]
  expect tab.is_disabled("Match these lists")
  tab.type("Wax room's list", waxes.replace("410", "410 g"))
  tab.click("Match these lists")
  expect tab.texts(css("#entry-1.proposed .wax > *"))
    == ["H4", "Left wing thin in 2 places", "410 g", "4,100 g"]
  expect tab.texts(css("#entry-1 .wax small")) == ["thin in 2 places"]
  expect tab.texts(css("#entry-1 .bench-number")) == ["2"]
  expect tab.is_visible("No fresh wax is needed so far.")
}

test "an unmarked casting in a CSV list keeps its weight" {
  set_time_limit(120s)
  tab = enter_lists("Hare:\nA1 Head 50\nA2 Body 80", "mark,weight\nA1,500\n{each(",800", ",800,")}")
  expect tab.texts(css("#bench-side td")) == ["1", "A1", "500 g", "", "2", "", "800 g", ""]
  tab.click("Match these lists")
  expect tab.texts(css("#entry-1.proposed .tag")) == ["A2", "none"]
  expect tab.texts(css("#entry-1 .bench-number")) == ["2"]
}

test "the browser asks before a reload, just while there are lists that would be lost" {
  set_time_limit(120s)
  tab = enter_lists("A1 Head 100", "#1 A1 1000")
  tab.click("Match these lists")
  tab.click("Edit lists")
  tab.reload()
  expect tab.browser_messages() == []
  tab.click(each("Edit lists", "New pour"))
  tab.type("Weights after cutoff", "#1 A1 1010")
  tab.reload()
  expect tab.browser_messages() == ["Leave site?"]
}

test "a line that names another sculpture says which, and holds up the lists until it's mended" {
  set_time_limit(120s)
  tab = enter_lists("Hare:\nA2 Body 500\nA1 Ear, left, 20", "#1 A2 5000")
  expect tab.texts(css(".problems li")) == [
    "Line 3, “A1 Ear, left, 20”, is under Hare but names another sculpture, Ear. "
      + "Move it under a heading “Ear:”. If it's Hare's, write just its mark, section and weight, "
      + "with quotes round a name that has a comma.",
  ]
  expect tab.is_disabled("Match these lists")
  tab.type("Wax room's list", "Hare:\nA2 Body 500\nA1, \"Ear, left\", 20")
  tab.click("Match these lists")
  tab.click("Confirm No. 1")
  expect tab.texts(css(".readiness")) == ["Needs a fresh wax"]
}

test "a sound match doesn't pass to the cracked casting that's left" {
  set_time_limit(120s)
  tab = open_pour("Dancer:\nD2 Left hand 38", "380 good\n380 cracked")
  tab.click("No. 1 is D2 Left hand")
  (bench, warning, readiness) = each(
    ("380 cracked badly", "This will undo 1 confirmed match.", "Still to confirm"),
    ("380 good", "", "Ready to weld"),
  )
  tab.click("Edit lists")
  tab.type("Weights after cutoff", bench)
  expect tab.texts(css(".caution")).join("") == warning
  tab.click("Match these lists")
  expect tab.texts(css(".readiness")) == [readiness]
}

test "she's warned how many castings an edit would renumber" {
  set_time_limit(120s)
  tab = open_pour("Hare:\nA1 Head 100\nA2 Body 500\nA3 Ear 20", "A1 1000\n5000")
  tab.click("Confirm No. 1")
  (line, warning, numbers) =
    each(("#3 A3 200", "This will renumber 2 castings.", "4 5 3"), ("A3 200", "", "1 2 3"))
  tab.click("Edit lists")
  tab.type("Weights after cutoff", "A1 1000\n5000\n{line}")
  expect tab.texts(css(".caution")).join("") == warning
  tab.click("Match these lists")
  expect tab.texts(css(".bench-number")).join(" ") == numbers
  expect tab.texts(css(".confirmed .wax .name")) == ["Head"]
}

test "an edit may both undo and renumber, but a new pour renumbers nothing" {
  set_time_limit(120s)
  tab = open_pour("Hare:\nA1 Head 100\nA2 Body 500", "A1 1000\n5000")
  tab.click("Confirm No. 1")
  (button, rest) = each(("Edit lists", " This will renumber 1 casting."), ("New pour", ""))
  tab.click(button)
  tab.type("Weights after cutoff", "5000")
  expect tab.texts(css(".caution")) == ["This will undo 1 confirmed match.{rest}"]
}

test "a saved pour keeps its old reading, though its list would now be refused" {
  set_time_limit(120s)
  var job = job_of("A2, Hare, Body, 500\nF1, Fox, Head, 300", "5000")
  job.wax_sheet.text = "Hare:\nA2 Body 500\nF1, Fox, Head, 300"
  tab = open_job(job)
  tab.reload()
  expect tab.texts(css("figure h3")) == ["Fig. 1 Hare", "Fig. 2 Fox"]
  tab.click("Edit lists")
  expect tab.is_visible("Mend or delete 1 line first.")
}

test "lines that are only indented by a tab are read, beside a row with a blank first column" {
  set_time_limit(120s)
  tab = enter_lists(
    "Hare:\n\t1-11 Head 100\n\t11-1, Paw, 100\n\tEar\t20",
    "\t#1 1.11 1000\n#2 11-1 1000",
  )
  expect tab.texts(css(".problems li")) == []
  expect tab.texts(css(".sculptures li")) == ["Hare: 3 sections"]
  tab.click("Match these lists")
  expect read_entries(tab, "proposed")
    == ["Head", "100 g", "1", "0.0%", "Paw", "100 g", "2", "0.0%"]
  expect tab.is_visible("Confirm the 2 where mark and weight agree")
  expect tab.texts(css(".left-over .wax > *")) == ["none", "Ear", "20 g", "200 g"]
}
