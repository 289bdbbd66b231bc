import test_tabs { css, open_tab }

with test_tabs

test "the order has what's missing, and a short pour once she has said so" {
  tab = open_tab("/")
  expect tab.count(css("#order tbody tr")) == 1
  tab.click("No. 13 is a short pour")
  expect tab.texts(css("#order td")) == [
    "Left wing", "H4", "Grey Heron", "Short pour", "Right antler", "S3", "Young Stag", "No casting",
  ]
  expect tab.is_visible("This may change, with 23 entries still to decide.")
  tab.click("Copy the order")
  expect tab.copied() == """
    Fresh waxes needed:
    H4 Left wing, Grey Heron (short pour)
    S3 Right antler, Young Stag (no casting)
    """
}
