import test_tabs { BrowserTab, css, open_tab }
import ./helpers {
  add_castings, copy_order, open_pour, open_taught_hare, order_rows, read_entries, record_fresh_wax,
}

with test_tabs

const four_waxes = "A4 Tail 70\nA5 Ear 20\nA6 Foreleg 200\nA7 Haunch 300"
const four_castings = "#4 - 714\n#5 - 196\n#6 A? 2010\n#7 - 3063"

fn button(count: Int) -> Text { "Confirm the {count} within 2% by weight" }

fn buttons(tab: BrowserTab) -> List<Text> { tab.texts(css(".tally button")) }

// The rows of these castings say "close" and no others do, and the button counts them.
fn expect_close(tab: BrowserTab, numbers: [Int]) {
  expect tab.texts(css(".entry:has(.close) .bench-number")) == numbers.map(it => "{it}")
  expect tab.count(css(".close", text: "close")) == numbers.size
  expect buttons(tab).filter(it => it.contains("2%"))
    == if numbers.is_empty() { [] } else { [button(numbers.size)] }
}

fn confirmed(tab: BrowserTab) -> Text {
  tab.texts(css(".confirmed .wax .name, .confirmed .bench-number")).join(" ")
}

test "a press confirms the close castings, and one that then becomes close waits for the next" {
  tab = open_taught_hare(four_waxes, four_castings)
  expect read_entries(tab, "proposed") == [
    "Tail", "70 g", "4", "+2.0%", "Ear", "20 g", "5", "−2.0%", "Foreleg", "200 g", "6", "+0.5%",
    "Haunch", "300 g", "7", "+2.1%",
  ]
  expect_close(tab, [4, 5, 6])

  tab.click(button(3))
  expect confirmed(tab) == "Head 1 Body 2 Base 3 Tail 4 Ear 5 Foreleg 6"
  expect tab.count(css(".stamp.sound")) == 6 and tab.is_visible("× 10.01")
  expect read_entries(tab, "proposed") == ["Haunch", "300 g", "7", "+2.0%"]
  expect_close(tab, [7])

  tab.click(button(1))
  expect tab.texts(css(".readiness")) == ["Ready to weld"] and tab.is_visible("× 10.04")
  expect_close(tab, [])
}

test "a press is one step to undo, and each of its matches can be undone by itself" {
  tab = open_taught_hare(four_waxes, four_castings)
  tab.click(button(3))
  tab.click("Undo the last step")
  expect tab.texts(css(".proposed .bench-number")) == ["4", "5", "6", "7"]
  expect tab.is_visible("× 10.00")
  expect_close(tab, [4, 5, 6])

  tab.click("Redo")
  tab.click("Undo the match of No. 5")
  tab.reload()
  expect confirmed(tab) == "Head 1 Body 2 Base 3 Tail 4 Foreleg 6"
  expect read_entries(tab, "proposed")
    == ["Ear", "20 g", "5", "−2.1%", "Haunch", "300 g", "7", "+2.0%"]
  expect_close(tab, [7])
}

test "nothing is close until three pairs have taught the multiple" {
  tab = open_taught_hare(four_waxes, four_castings, confirmed: 2)
  expect_close(tab, [])
  tab.click("Confirm No. 3")
  expect_close(tab, [4, 5, 6])
}

test "a whole mark is left to the first button, and a misread one to her" {
  tab = open_taught_hare(four_waxes, "#4 A4 700\n#5 Z9 200\n#6 Z? 2000\n#7 - 3000")
  expect read_entries(tab, "proposed") == [
    "Tail", "70 g", "4", "0.0%", "Ear", "20 g", "5", "0.0%", "Foreleg", "200 g", "6", "0.0%",
    "Haunch", "300 g", "7", "0.0%",
  ]
  expect buttons(tab) == ["Confirm the 1 where mark and weight agree", button(1)]
  expect_close(tab, [7])
  tab.click(button(1))
  expect confirmed(tab) == "Head 1 Body 2 Base 3 Haunch 7"
  expect buttons(tab) == ["Confirm the 1 where mark and weight agree"]
}

test "a join and a short pour aren't close" {
  tab = open_taught_hare(four_waxes, "#4 - 5000\n#5 - 560")
  expect read_entries(tab, "proposed")
    == ["Tail", "70 g", "5", "−20.0%", "Foreleg", "200 g", "Haunch", "300 g", "4", "0.0%"]
  expect_close(tab, [])
}

test "a casting isn't close to a wax while that's ruled out" {
  tab = open_taught_hare(four_waxes, "#4 - 700")
  expect_close(tab, [4])
  tab.click("More for No. 4")
  tab.click("That's not it")
  expect_close(tab, [])
  tab.click("More for No. 4")
  tab.click("Bring back what I ruled out")
  expect_close(tab, [4])
}

test "only a later casting is close to a fresh wax, and a ticked wax that turns up is canceled" {
  set_time_limit(240s)
  tab = open_taught_hare(four_waxes, "#4 - 800")
  expect tab.texts(css(".left-over .bench-number")) == ["4"]
  tab.click("A5 Ear is ordered")
  record_fresh_wax(tab, "A4 Tail", "80")
  expect_close(tab, [])

  add_castings(tab, "#5 - 805\n#6 - 200")
  expect_close(tab, [5, 6])
  tab.click(button(2))
  expect confirmed(tab) == "Head 1 Body 2 Base 3 Tail wax 2 5 Ear 6"
  expect tab.texts(css(".left-over .bench-number")) == ["4"]
  expect order_rows(tab) == ["Foreleg, Haunch", "", "Ear"]
  expect copy_order(tab) is some(order)
    and order.ends_with("Cancel these, which have turned up sound:\nA5 Ear, Hare (in bronze)")
}

test "a press leaves two castings tied for one wax, though only one is within 2%" {
  tab = open_taught_hare(four_waxes, "#4 - 700\n#5 - 718\n#6 - 200")
  expect_close(tab, [6])
  tab.click(button(1))
  expect tab.texts(css(".tied .bench-number")) == ["4", "5"]
}

test "a double click is one press, and the keyboard can make the next" {
  tab = open_taught_hare(four_waxes, four_castings)
  tab.double_click(button(3))
  expect_close(tab, [7])
  tab.press_in(button(1), "enter")
  expect tab.is_visible("7 of 7 waxes confirmed")
}

test "a double click on the first button doesn't press the one that takes its place" {
  tab = open_tab("/")
  tab.resize(1280, 900)
  tab.double_click("Confirm the 14 where mark and weight agree")
  expect_close(tab, [3, 10, 22, 12, 15, 5, 21])
}

test "both buttons and the word close fit a phone" {
  tab = open_taught_hare(four_waxes, "#4 A4 700\n#5 A? 2010")
  tab.resize(320, 800)
  expect buttons(tab).size == 2 and tab.is_visible("close")
  expect not tab.overflows_horizontally(css("html"))
}

const six_waxes = """
  Hare:
  A1 Body 1500
  A2 Head 200
  A3 Left foreleg 90
  A4 Right foreleg 100
  A5 Left haunch 140
  A6 Right haunch 150
  """

const five_exact = "#2 A2 2000\n#3 A3 900\n#4 A4 1000\n#5 A5 1400\n#6 A6 1500"

test "the first button confirms the five that agree, and the body is then flagged" {
  (body, flag) = each(
    (13650, "Possible short pour: it's 1,350 g light."),
    (14025, "Possible short pour: it's 975 g light."),
    (16350, "It's 1,350 g heavy."),
  )
  tab = open_pour(six_waxes, "#1 A1 {body}\n{five_exact}")
  tab.click("Confirm the 5 where mark and weight agree")
  expect tab.texts(css(".confirmed .bench-number")) == ["2", "3", "4", "5", "6"]
  expect tab.is_visible("× 10.00") and buttons(tab) == []
  expect tab.has_text(css("#entry-0.flagged .remark"), flag)
}

test "it confirms all six if they agree, even on another multiple than the starting one" {
  (bench, multiple) = each(
    ("#1 A1 14400\n{five_exact}", "× 9.72"),
    ("#1 A1 13800\n#2 A2 1840\n#3 A3 828\n#4 A4 920\n#5 A5 1288\n#6 A6 1380", "× 9.20"),
  )
  tab = open_pour(six_waxes, bench)
  tab.click("Confirm the 6 where mark and weight agree")
  expect tab.is_visible(multiple) and tab.texts(css(".readiness")) == ["Ready to weld"]
}
