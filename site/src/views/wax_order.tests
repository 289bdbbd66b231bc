import test_tabs { css, open_tab }
import ./helpers { open_pour }

with test_tabs

test "the order has what's missing, and a short pour once she has said so" {
  tab = open_tab("/")
  expect tab.count(css("#order tbody tr")) == 1
  tab.click("No. 13 is a short pour")
  expect tab.texts(css("#order td")) == [
    "Left wing", "H4", "Grey Heron", "Short pour", "Right antler", "S3", "Young Stag", "No casting",
  ]
  expect tab.is_visible("This may change, with 23 entries still to decide.")
  tab.click("Copy the order")
  expect tab.copied() == """
    Fresh waxes needed:
    H4 Left wing, Grey Heron (short pour)
    S3 Right antler, Young Stag (no casting)
    """
}

test "the printed order has every wax, however many there are" {
  set_time_limit(120s)
  missing = each(26, 120)
  tab = open_pour(List.filled_by(missing + 1, at => "L{at} Leaf 50").join("\n"), "L0 500")
  tab.click("Why")
  tab.set_printing(true)
  expect tab.texts(css("#order td:nth-child(2)")) == List.filled_by(missing, at => "L{at + 1}")
}

const dancer = "Dancer:\nD1 Torso 900\nD2 Left hand 38\nD3 Right hand 38"

test "with two hands tied for one casting, the order says that one will be needed" {
  set_time_limit(120s)
  tab = open_pour(dancer, "#1 D1 9000\n#2 - 380")
  expect not tab.is_visible("No fresh wax is needed so far.")
}
