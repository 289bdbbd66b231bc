import test_tabs { css, open_tab }
import ./helpers { open_pour }

with test_tabs

test "the order has what's missing, and a short pour once she has said so" {
  tab = open_tab("/")
  expect tab.count(css("#order tbody tr")) == 1 and tab.count(css(".shortfalls")) == 0
  tab.click("No. 13 is a short pour")
  expect tab.texts(css("#order td")) == [
    "Left wing", "H4", "Grey Heron", "Short pour", "Right antler", "S3", "Young Stag", "No casting",
  ]
  expect tab.is_visible("This may change, with 23 entries still to decide.")
  tab.click("Copy the order")
  expect tab.copied() == """
    Fresh waxes needed:
    H4 Left wing, Grey Heron (short pour)
    S3 Right antler, Young Stag (no casting)
    """
}

test "the printed order has every wax, however many there are" {
  set_time_limit(120s)
  missing = each(26, 120)
  tab = open_pour(List.filled_by(missing + 1, at => "L{at} Leaf 50").join("\n"), "L0 500")
  tab.click("Why")
  tab.set_printing(true)
  expect tab.texts(css("#order td:nth-child(2)")) == List.filled_by(missing, at => "L{at + 1}")
}

const dancer = "Dancer:\nD1 Torso 900\nD2 Left hand 38\nD3 Right hand 38"
const one_hand = "At least 1 of Dancer's D2 Left hand and D3 Right hand will be needed."

test "with two hands tied for one casting, the order says that one will be needed" {
  set_time_limit(120s)
  tab = open_pour(dancer, "#1 D1 9000\n#2 - 380")
  expect not tab.is_visible("No fresh wax is needed so far.")
  expect tab.count(css("#order td")) == 0 and tab.texts(css(".shortfalls li")) == [one_hand]
  expect tab.texts(css(".readiness")) == ["Still to confirm"]
  tab.click("Copy the order")
  expect tab.copied() == "Don't make these until it's decided which:\n{one_hand}"

  tab.click("No. 2 is D2 Left hand")
  expect tab.texts(css("#order td")) == ["Right hand", "D3", "Dancer", "No casting"]
  expect tab.count(css(".shortfalls")) == 0
}

test "each such tie is kept apart from the definite rows, when copied and printed too" {
  set_time_limit(120s)
  tab = open_pour("{dancer}\nHare:\nLeft ear 100\nRight ear 100\nFox:\nF1 Ear 100", "380\n1000")
  two_ears = "At least 2 of Hare's Left ear, Right ear and Fox's F1 Ear will be needed."
  tab.click("Copy the order")
  expect tab.copied() == """
    Fresh waxes needed:
    D1 Torso, Dancer (no casting)

    Don't make these until it's decided which:
    {one_hand}
    {two_ears}
    """

  tab.set_printing(true)
  expect tab.texts(css("#order td")) == ["Torso", "D1", "Dancer", "No casting"]
  expect tab.is_visible(one_hand) and tab.is_visible(two_ears)
  expect tab.is_visible("Don't make these until it's decided which")
}

const hare = "Hare:\nA1 Body 500\nA2 Left ear 100\nA3 Right ear 100"

test "a casting that's offered as a join covers two waxes" {
  set_time_limit(120s)
  tab = open_pour(hare, "#1 A1 6100")
  expect tab.texts(css(".shortfalls li"))
    == ["At least 1 of Hare's A1 Body, A2 Left ear and A3 Right ear will be needed."]
}

test "one that shows three marks covers three" {
  set_time_limit(120s)
  tab = open_pour(hare, "#1 A1+A2+A3 7200")
  expect tab.is_visible("No fresh wax is needed so far.") and tab.is_disabled("Copy the order")
}
