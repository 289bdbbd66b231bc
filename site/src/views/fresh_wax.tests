import test_tabs { css, open_tab }
import ./helpers {
  add_castings, hare_waxes, open_failed_hare, open_pour, open_saved, order_rows, read_entries,
  record_fresh_wax,
}

with test_tabs

test "a short head and a missing tail are followed until they're sound" {
  set_time_limit(240s)
  tab = open_failed_hare()
  tab.click("Record a fresh wax for A1 Head")
  expect tab.value("Weight") == "100 g"
  for refused in ["0", "heavy"] {
    tab.type("Weight", refused)
    expect tab.is_disabled("Record wax 2")
  }

  tab.type("Weight", "112")
  tab.click("Record wax 2")
  expect order_rows(tab) == ["Tail", "", ""]
    and tab.texts(css(".readiness")) == ["Needs a fresh wax"]

  record_fresh_wax(tab, "A3 Tail", "0.08 kg")
  expect order_rows(tab) == ["", "", ""]
  expect tab.texts(css(".readiness.is-waiting_for_recast")) == ["Waiting for a recast"]
  expect tab.count(css(".part")) == 4 and tab.texts(css(".part.is-awaited text")) == ["1", "3"]
  expect tab.is_visible("4 sections, 1,592 g") and tab.is_visible("2 of 4 waxes confirmed")

  add_castings(tab, "#4 A1 1176\n#5 - 800")
  expect read_entries(tab, "proposed")
    == ["Head wax 2", "112 g", "4", "+5.0%", "Tail wax 2", "80 g", "5", "0.0%"]
  tab.click("Confirm No. 4")
  tab.click("Confirm No. 5")
  expect tab.texts(css(".readiness")) == ["Ready to weld"] and tab.is_visible("× 10.04")
  expect tab.texts(css("#entry-0 .wax .weight, #entry-0 .bench-number, #entry-0 .stamp"))
    == ["100 g", "1", "Scrap"]
  expect read_entries(tab, "left-over") == ["Tail wax 1, replaced", "72 g"]
  expect tab.texts(css(".wax .weight")) == ["100 g", "112 g", "500 g", "72 g", "80 g", "900 g"]
}

test "a casting that was already listed is only matched with a fresh wax by hand" {
  set_time_limit(240s)
  tab = open_failed_hare()
  add_castings(tab, "#4 - 1120")
  record_fresh_wax(tab, "A1 Head", "112")
  expect tab.texts(css(".left-over .bench-number")) == ["4"]
  add_castings(tab, "#5 - 1125")
  expect read_entries(tab, "proposed") == ["Head wax 2", "112 g", "5", "+0.4%"]
  expect tab.count(css(".tied")) == 0

  tab.click("More for No. 4")
  tab.click("Match by hand…")
  tab.type("Came from", "A1 Head, Hare, wax 2")
  tab.click("Match as sound")
  expect tab.texts(css(".left-over .bench-number")) == ["5"]
}

test "a fresh head isn't offered as joined to the first tail" {
  set_time_limit(240s)
  tab = open_failed_hare()
  record_fresh_wax(tab, "A1 Head", "112")
  add_castings(tab, "#4 A1 1880")
  expect read_entries(tab, "proposed") == ["Head wax 2", "112 g", "4", "+67.9%"]
  expect order_rows(tab) == ["Tail", "", ""]
}

test "a fresh head is offered as joined to a fresh tail" {
  set_time_limit(240s)
  tab = open_failed_hare()
  record_fresh_wax(tab, "A1 Head", "112")
  record_fresh_wax(tab, "A3 Tail", "72")
  add_castings(tab, "#4 A1 1880")
  expect read_entries(tab, "proposed")
    == ["Head wax 2", "112 g", "Tail wax 2", "72 g", "4", "+2.2%"]
}

test "a replaced wax stays so when its match is undone, and when its line moves" {
  set_time_limit(240s)
  tab = open_failed_hare()
  record_fresh_wax(tab, "A1 Head", "112")
  tab.click("Undo the match of No. 1")
  expect read_entries(tab, "left-over") == ["Head wax 1, replaced", "100 g", "Head wax 2", "112 g"]
  expect tab.count(css("#entry-0 button")) == 0
  expect tab.texts(css("#entry-2 .remark"))
    == ["The mark on No. 1 doesn't agree, so check that it's misread."]
  tab.click("Match A1 Head by hand")
  expect tab.texts(css("label:nth-of-type(2) option"))
    == ["Choose a wax", "A1 Head, Hare, wax 2", "A3 Tail, Hare"]
  tab.click("Cancel")

  add_castings(tab, "#4 - 1120")
  tab.click("Confirm No. 4")
  tab.reload()
  tab.click("Edit lists")
  others = "Hare:\nA2 Body 500\nA3 Tail 72\nA4 Base 900"
  tab.type("Wax room's list", others)
  expect tab.texts(css(".caution"))
    == ["This will undo 1 confirmed match. 1 fresh wax will be lost."]
  tab.type("Wax room's list", "{others}\nA1 Head 100")
  expect tab.texts(css(".caution")).join("") == "" and tab.is_visible("4 waxes read")
  expect tab.texts(css(".sculptures li")) == ["Hare: 4 sections"]
  tab.click("Match these lists")
  expect read_entries(tab, "confirmed")[8..] == ["Head wax 2", "112 g", "4", "0.0%"]
  expect read_entries(tab, "left-over") == ["Head wax 1, replaced", "100 g"]
  tab.click("Undo the match of No. 4")
  expect tab.texts(css(".proposed .bench-number")) == ["1", "4"]
}

test "a tie between two awaited hands asks for neither" {
  set_time_limit(240s)
  tab = open_pour("Dancer:\nD1 Torso 900\nD2 Left hand 38\nD3 Right hand 38", "#1 D1 9000")
  tab.click("Confirm No. 1")
  record_fresh_wax(tab, "D2 Left hand", "40")
  record_fresh_wax(tab, "D3 Right hand", "40")
  add_castings(tab, "#2 - 400")
  expect read_entries(tab, "tied") == ["Left hand wax 2", "40 g", "Right hand wax 2", "40 g", "2"]
  expect tab.count(css(".shortfalls")) == 0 and tab.texts(css(".readiness")) == ["Still to confirm"]
  tab.click("No. 2 is D2 Left hand")
  expect order_rows(tab) == ["", "", ""]
    and tab.texts(css(".readiness")) == ["Waiting for a recast"]
}

test "a fresh wax's weight is in the unit of its line's titles" {
  tab = open_pour("Mark, Section, Weight (kg)\nHare:\nA1, Head, 0.1125", "#1 - 5")
  tab.click("Record a fresh wax for A1 Head")
  expect tab.value("Weight") == "0.1125 kg"
  tab.type("Weight", "0.12")
  expect tab.texts(css(".reading")) == ["That's 120 g, so its casting should weigh 1,200 g."]
}

test "two tabs can't both replace one wax" {
  (tab, other) = (open_failed_hare(), open_tab("/"))
  tab.click("Record a fresh wax for A1 Head")
  expect tab.is_visible("Record wax 2")
  record_fresh_wax(other, "A1 Head", "112")
  expect not tab.is_visible("Record wax 2") and tab.is_visible("4 sections, 1,584 g")
}

test "a recast that's short or never came out goes back on the order, unticked" {
  set_time_limit(240s)
  tab = open_failed_hare()
  tab.click("Tick all as ordered")
  record_fresh_wax(tab, "A1 Head", "112")
  record_fresh_wax(tab, "A3 Tail", "80")
  add_castings(tab, "#4 A1 800")
  tab.click("No. 4 is a short pour")
  expect order_rows(tab) == ["Head", "", ""]
  tab.click("A3 Tail never came out")
  expect order_rows(tab) == ["Head, Tail", "", ""]

  tab.click("Record a fresh wax for A1 Head")
  expect tab.value("Weight") == "112 g"
  tab.type("Weight", "105")
  tab.click("Record wax 3")
  expect order_rows(tab) == ["Tail", "", ""]
  expect read_entries(tab, "confirmed")[..8] == [
    "Head wax 1, replaced",
    "100 g",
    "1",
    "−30.0%",
    "Head wax 2, replaced",
    "112 g",
    "4",
    "−28.6%",
  ]
  expect tab.texts(css(".stamp")) == ["Scrap", "Scrap", "Confirmed", "Confirmed"]
  expect read_entries(tab, "awaited") == ["Head wax 3", "105 g"]
}

test "a fresh wax is taken back once it's in no match, and the tick before it counts again" {
  set_time_limit(240s)
  tab = open_failed_hare()
  tab.click("A3 Tail is ordered")
  record_fresh_wax(tab, "A3 Tail", "100")
  add_castings(tab, "#4 A3 720")
  expect read_entries(tab, "flagged") == ["Tail wax 2", "100 g", "4", "−28.0%"]
  tab.click("No. 4 is a short pour")
  expect not tab.is_visible("Take back wax 2 of A3 Tail")
  tab.click("Undo the match of No. 4")
  tab.click("Take back wax 2 of A3 Tail")
  expect read_entries(tab, "proposed") == ["Tail", "72 g", "4", "0.0%"]
  expect order_rows(tab) == ["Head", "Tail", ""]
}

test "each step of a recast can be undone and redone, and fits a phone" {
  set_time_limit(240s)
  tab = open_failed_hare()
  tab.resize(360, 800)
  tab.click("Tick all as ordered")
  record_fresh_wax(tab, "A3 Tail", "80")
  expect not tab.overflows_horizontally(css("html"))
  tab.click("A3 Tail never came out")
  tab.click("Take back wax 2 of A3 Tail")
  for (needed, ordered) in [("Tail", "Head"), ("", "Head"), ("", "Head, Tail")] {
    tab.click("Undo the last step")
    expect order_rows(tab) == [needed, ordered, ""]
  }

  for _ in 0..2 { tab.click("Redo") }
  tab.reload()
  expect order_rows(tab) == ["Tail", "Head", ""] and tab.is_visible("4 sections, 1,580 g")
}

const saved_before_recasts = `{"wax_sheet":{"text":"Hare:\nA1 Head 100\nA3 Tail 72","unit":"g"},`
  + `"bench_sheet":{"text":"#1 A1 700","unit":"g"},"pour":{"waxes":[`
  + `{"mark":"A1","sculpture":"Hare","section":"Head","weight":100000,"note":""},`
  + `{"mark":"A3","sculpture":"Hare","section":"Tail","weight":72000,"note":""}],`
  + `"castings":[{"number":1,"mark":"A1","weight":700000,"note":""}],`
  + `"matches":[{"pairing":{"casting":0,"wax":0},"verdict":"short"}],"ruled_out":[]},`
  + `"settings":{"starting_multiple":10.00,"tolerance":5}}`

test "a pour that was saved before there were ticks or fresh waxes opens as it was" {
  tab = open_saved(saved_before_recasts)
  tab.reload()
  expect tab.texts(css(".stamp")) == ["Short pour"] and order_rows(tab) == ["Head, Tail", "", ""]
}

test "a new pour warns of the fresh waxes and ticks that it loses, even with the same lists" {
  set_time_limit(240s)
  tab = open_failed_hare()
  tab.click("Tick all as ordered")
  record_fresh_wax(tab, "A1 Head", "112")
  tab.click("New pour")
  tab.type("Wax room's list", hare_waxes)
  tab.type("Weights after cutoff", "#1 A4 9000")
  expect tab.texts(css(".caution")) == [
    "This will undo 3 confirmed matches. 1 fresh wax will be lost. 2 ticks on the order will be lost.",
  ]
  tab.click("Match these lists")
  expect tab.count(css(".wax")) == 4 and order_rows(tab) == ["Head, Body, Tail", "", ""]
}

test "scrap that's given a number is still scrap, and only its recast is offered" {
  set_time_limit(240s)
  tab = open_pour("Hare:\nA1 Head 100", "A1 960")
  tab.click("More for No. 1")
  tab.click("Match by hand…")
  tab.click("Match as a short pour")
  record_fresh_wax(tab, "A1 Head", "100")

  tab.click("Edit lists")
  tab.type("Weights after cutoff", "#1 A1 960")
  expect tab.texts(css(".caution")).join("") == ""
  tab.click("Match these lists")
  tab.reload()
  expect tab.texts(css(".stamp")) == ["Scrap"] and tab.count(css(".tally button")) == 0
  expect tab.texts(css(".readiness")) == ["Waiting for a recast"]

  add_castings(tab, "#2 A1 1000")
  expect read_entries(tab, "proposed") == ["Head wax 2", "100 g", "2", "0.0%"]
  expect tab.count(css(".tied")) == 0
}
