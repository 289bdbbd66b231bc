import test_tabs { css, open_tab }
import ./helpers { add_castings, copy_order, open_failed_hare, open_pour, order_rows }

with test_tabs

test "the order has what's missing, and a short pour once she has said so" {
  tab = open_tab("/")
  expect tab.count(css("#order tbody tr")) == 1 and tab.count(css(".shortfalls")) == 0
  tab.click("No. 13 is a short pour")
  expect tab.texts(css("#order td:not(:last-child)")) == [
    "Left wing", "H4", "Grey Heron", "Short pour", "Right antler", "S3", "Young Stag", "No casting",
  ]
  expect tab.is_visible("This may change, with 23 entries still to decide.")
  tab.click("Copy the order")
  expect tab.copied() == """
    Fresh waxes needed:
    H4 Left wing, Grey Heron (short pour)
    S3 Right antler, Young Stag (no casting)
    """
}

test "the printed order has every wax, however many there are" {
  set_time_limit(120s)
  missing = each(26, 120)
  tab = open_pour(List.filled_by(missing + 1, at => "L{at} Leaf 50").join("\n"), "L0 500")
  tab.click("Why")
  tab.set_printing(true)
  expect tab.texts(css("#order td:nth-child(2)")) == List.filled_by(missing, at => "L{at + 1}")
}

const dancer = "Dancer:\nD1 Torso 900\nD2 Left hand 38\nD3 Right hand 38"
const one_hand = "At least 1 of Dancer's D2 Left hand and D3 Right hand will be needed."

test "with two hands tied for one casting, the order says that one will be needed" {
  set_time_limit(120s)
  tab = open_pour(dancer, "#1 D1 9000\n#2 - 380")
  expect not tab.is_visible("No fresh wax is needed so far.")
  expect tab.count(css("#order td")) == 0 and tab.texts(css(".shortfalls li")) == [one_hand]
  expect tab.texts(css(".readiness")) == ["Still to confirm"]
  tab.click("Copy the order")
  expect tab.copied() == "Don't make these until it's decided which:\n{one_hand}"

  tab.click("No. 2 is D2 Left hand")
  expect tab.texts(css("#order td:not(:last-child)"))
    == ["Right hand", "D3", "Dancer", "No casting"]
  expect tab.count(css(".shortfalls")) == 0
}

test "each such tie is kept apart from the definite rows, when copied and printed too" {
  set_time_limit(120s)
  tab = open_pour("{dancer}\nHare:\nLeft ear 100\nRight ear 100\nFox:\nF1 Ear 100", "380\n1000")
  two_ears = "At least 2 of Hare's Left ear, Right ear and Fox's F1 Ear will be needed."
  tab.click("Copy the order")
  expect tab.copied() == """
    Fresh waxes needed:
    D1 Torso, Dancer (no casting)

    Don't make these until it's decided which:
    {one_hand}
    {two_ears}
    """

  tab.set_printing(true)
  expect tab.texts(css("#order td:not(:last-child)")) == ["Torso", "D1", "Dancer", "No casting"]
  expect tab.is_visible(one_hand) and tab.is_visible(two_ears)
  expect tab.is_visible("Don't make these until it's decided which")
}

const hare = "Hare:\nA1 Body 500\nA2 Left ear 100\nA3 Right ear 100"

test "a casting that's offered as a join covers two waxes" {
  set_time_limit(120s)
  tab = open_pour(hare, "#1 A1 6100")
  expect tab.texts(css(".shortfalls li"))
    == ["At least 1 of Hare's A1 Body, A2 Left ear and A3 Right ear will be needed."]
}

test "one that shows three marks covers three" {
  set_time_limit(120s)
  tab = open_pour(hare, "#1 A1+A2+A3 7200")
  expect tab.is_visible("No fresh wax is needed so far.") and tab.is_disabled("Copy the order")
}

test "a ticked section isn't asked for again, and is canceled if it turns up sound" {
  set_time_limit(120s)
  tab = open_failed_hare()
  tab.click("A1 Head is ordered")
  expect copy_order(tab) == "Fresh waxes needed:\nA3 Tail, Hare (no casting)"
  tab.click("A3 Tail is ordered")
  expect order_rows(tab) == ["", "Head, Tail", ""] and tab.is_disabled("Copy the order")
  expect tab.is_visible("There's nothing more to order so far.")
  expect tab.texts(css(".readiness")) == ["Needs a fresh wax"]

  add_castings(tab, "#4 A3 720")
  expect tab.texts(css(".proposed .tag")) == ["A3", "A3"]
  expect order_rows(tab) == ["", "Head, Tail", ""]
  tab.click("Confirm No. 4")
  expect order_rows(tab) == ["", "Head", "Tail"]
  expect copy_order(tab) == "Cancel these, which have turned up sound:\nA3 Tail, Hare (in bronze)"
  tab.click("A3 Tail is ordered")
  expect order_rows(tab) == ["", "Head", ""] and tab.is_disabled("Copy the order")
}

test "a tick changes no offer and no standing" {
  tab = open_tab("/")
  shown = css(".entry, figure")
  before = tab.texts(shown)
  tab.click("Tick all as ordered")
  expect order_rows(tab) == ["", "Right antler", ""] and tab.texts(shown) == before
}

test "ticking every row is one step, which is kept and printed apart" {
  set_time_limit(120s)
  tab = open_failed_hare()
  tab.click("Tick all as ordered")
  tab.click("Undo the last step")
  expect order_rows(tab) == ["Head, Tail", "", ""]
  tab.click("Redo")
  tab.reload()
  expect tab.is_checked("A1 Head is ordered") and tab.is_disabled("Tick all as ordered")
  tab.click("A1 Head is ordered")
  tab.set_printing(true)
  expect order_rows(tab) == ["Head", "Tail", ""] and tab.is_visible("Already ordered")
}

test "a tie doesn't ask for a wax that's ticked" {
  set_time_limit(120s)
  tab = open_pour("{dancer}\nD4 Spare hand 38", "#1 D1 9000")
  tab.click("D4 Spare hand is ordered")
  add_castings(tab, "#2 - 380")
  expect tab.count(css(".tied .wax")) == 3 and order_rows(tab) == ["", "Spare hand", ""]
  expect copy_order(tab) == "Don't make these until it's decided which:\n{one_hand}"
}

test "ticks follow their lines, and she's warned of any that would be lost" {
  set_time_limit(120s)
  tab = open_failed_hare()
  tab.click("A3 Tail is ordered")
  tab.click("New pour")
  expect tab.texts(css(".caution"))
    == ["This will undo 3 confirmed matches. 1 tick on the order will be lost."]
  tab.click("Cancel")
  tab.click("Edit lists")
  tab.type("Wax room's list", "Hare:\nA3 Tail 75\nA1 Head 100\nA2 Body 500\nA4 Base 900")
  expect tab.texts(css(".caution")) == ["1 tick on the order will be lost."]
  tab.type("Wax room's list", "Hare:\nA3 Tail 72 thin\nA1 Head 100\nA2 Body 500\nA4 Base 900")
  expect tab.texts(css(".caution")).join("") == ""
  tab.click("Match these lists")
  expect order_rows(tab) == ["Head", "Tail", ""]
}

test "a join with a ticked body still leaves one ear to order" {
  set_time_limit(120s)
  tab = open_pour(hare, "#1 - 5")
  tab.click("A1 Body is ordered")
  add_castings(tab, "#2 {each("A1", "A1+A?")} 6100")
  expect tab.texts(css(".shortfalls li"))
    == ["At least 1 of Hare's A2 Left ear and A3 Right ear will be needed."]
}
