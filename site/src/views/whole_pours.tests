// Pours that are followed across the page, from the lists to the order.
import test_tabs { BrowserTab, css }
import ./helpers { copy_order, enter_lists, open_pour, open_taught_hare, order_rows, read_entries }

with test_tabs

fn buttons(tab: BrowserTab) -> List<Text> { tab.texts(css(".tally button")) }

test "README.md's example runs as it's shown" {
  set_time_limit(120s)
  tab = enter_lists(
    "Hare:\nA1 Head 100\nA2 Body 500\nA3 Base 900\nA4 Tail 70\nA5 Ear 20",
    "#1 A1 1000\n#2 A2 5000\n#3 A3 9000\n#4 705",
  )
  expect tab.texts(css(".sculptures li")) == ["Hare: 5 sections"]
  tab.click("Match these lists")
  tab.click("Confirm the 3 where mark and weight agree")
  expect tab.is_visible("× 10.00") and tab.is_visible("close")
  expect read_entries(tab, "proposed") == ["Tail", "70 g", "4", "+0.7%"]
  tab.click("Confirm the 1 within 2% by weight")
  expect tab.is_visible("4 of 5 waxes confirmed")
  expect tab.texts(css(".readiness")) == ["Needs a fresh wax"]
  expect copy_order(tab) == "Fresh waxes needed:\nA5 Ear, Hare (no casting)"
}

test "the first button appears once she has set a short pour aside" {
  set_time_limit(120s)
  tab = open_pour(
    "Hare:\nA1 Head 100\nA2 Body 200\nA3 Haunch 300\nA4 Base 400",
    "#1 A1 700\n#2 A2 1820\n#3 A3 3000\n#4 A4 4000",
  )
  expect buttons(tab) == []
  tab.click("No. 1 is a short pour")
  tab.click("Confirm the 2 where mark and weight agree")
  expect tab.texts(css(".entry:has(.stamp.sound) .bench-number")) == ["3", "4"]
  expect tab.is_visible("× 10.00")
  expect read_entries(tab, "proposed") == ["Body", "200 g", "2", "−9.0%"]
  expect order_rows(tab) == ["Head", "", ""]
}

test "a bare ? among three marks ties the casting with every free wax" {
  tab = open_taught_hare("B1 Paw 200\nB2 Ear 60\nB3 Tail 90\nB4 Rump 700", "#4 B1+B2+? 3550")
  expect tab.texts(css(".tied .option"))
    == ["B1 Paw, but heavy", "B2 Ear, but heavy", "B3 Tail, but heavy", "B4 Rump, but light…"]
  expect tab.texts(css(".remark"))
    == ["No. 4 shows more than two marks. Cut its gates, and list each piece's weight."]
  expect order_rows(tab) == ["", "", ""]
  expect tab.texts(css(".shortfalls li"))
    == ["At least 1 of Hare's B1 Paw, B2 Ear, B3 Tail and B4 Rump will be needed."]
}

test "two part marks make a short join" {
  tab = open_taught_hare("B1 Torso 400\nB2 Ear 60", "#4 ?1+?2 3900")
  expect read_entries(tab, "proposed") == ["Torso", "400 g", "Ear", "60 g", "4", "−15.2%"]
  expect tab.has_text(css(".flagged .remark"), "Possible short pour: it's 700 g light.")
  expect tab.is_visible("No fresh wax is needed so far.")
}

test "a whole mark and a misread one make a single section, with a word about each" {
  set_time_limit(120s)
  tab = open_taught_hare("B1 Torso 400\nB2 Ear 60", "#4 B1+Z9 3900")
  expect read_entries(tab, "proposed") == ["Torso", "400 g", "4", "−2.5%"]
  expect tab.texts(css(".remark")) == [
    "No. 4 has a second mark, but no free wax to go with it. Look for another section on it. "
      + "The mark on No. 4 doesn't agree, so check that it's misread.",
  ]
  expect order_rows(tab) == ["Ear", "", ""]
}

test "a very short casting goes to the likelier of two waxes that have its mark" {
  set_time_limit(120s)
  (grams, proposed, lack, ordered) =
    each((5000, "Body", "10,000 g", "1 Head, Owl"), (300, "Head", "800 g", "1 Body, Fox"))
  tab = open_taught_hare("Owl:\n1 Head 110\nFox:\n1 Body 1500", "#4 1 {grams}")
  expect tab.texts(css(".proposed .wax .name")) == [proposed]
  expect tab.has_text(css(".flagged .remark"), "it's {lack} light.")
  expect copy_order(tab) == "Fresh waxes needed:\n{ordered} (no casting)"
}

test "a first number keeps a casting's match, and a second one undoes it" {
  set_time_limit(120s)
  tab = open_pour("Hare:\nA1 Head 100\nA2 Body 500", "A1 1000\nA2 5000")
  tab.click("Confirm the 2 where mark and weight agree")
  tab.click("Edit lists")
  tab.type("Weights after cutoff", "#7 A1 1000\nA2 5000")
  expect tab.texts(css(".caution")) == ["This will renumber 1 casting."]
  tab.click("Match these lists")
  expect tab.texts(css(".bench-number")) == ["7", "8"]
  expect tab.texts(css(".readiness")) == ["Ready to weld"]

  tab.click("Edit lists")
  tab.type("Weights after cutoff", "#8 A1 1000\nA2 5000")
  expect tab.texts(css(".caution"))
    == ["This will undo 1 confirmed match. This will renumber 1 casting."]
  tab.click("Match these lists")
  expect read_entries(tab, "proposed") == ["Head", "100 g", "8", "0.0%"]
  expect read_entries(tab, "confirmed") == ["Body", "500 g", "9", "0.0%"]
}

test "a titled spreadsheet in mixed units is matched with a typed bench list" {
  set_time_limit(120s)
  tab = enter_lists(
    "Mark\tSection\tSculpture\tWeight (kg)\nLFL\tLeft foreleg\tHare\t0.25\n2.1\tBody\tHare\t1,5\n"
      + "\tTail\tHare\t2 oz\nTotal\t\t\t1.807",
    "No. 3 lfl 5 lb 8 oz\n4. 2-1 15 kg rough\n567",
  )
  expect tab.texts(css(".problems li")) == []
  expect tab.texts(css(".sculptures li")) == ["Hare: 3 sections"]
  tab.click("Match these lists")
  expect read_entries(tab, "proposed") == [
    "Left foreleg", "250 g", "3", "−0.2%", "Body", "1,500 g", "4", "0.0%", "Tail", "56.7 g", "5",
    "0.0%",
  ]
  expect buttons(tab) == ["Confirm the 2 where mark and weight agree"]
}

test "a dot or a dash in a part mark leaves each casting close to just one wax" {
  set_time_limit(120s)
  tab = open_taught_hare("B1.1 Paw 190\nB11 Rump 186\nC1 Ear 188", "#4 B1.? 1880\n#5 ?-1 1880")
  expect read_entries(tab, "proposed")
    == ["Paw", "190 g", "4", "−1.1%", "Ear", "188 g", "5", "0.0%"]
  expect tab.count(css(".close")) == 2 and buttons(tab) == ["Confirm the 2 within 2% by weight"]
  expect order_rows(tab) == ["Rump", "", ""]
}
