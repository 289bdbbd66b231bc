import test_tabs { css, open_tab }

with test_tabs

test "confirming the routine pairs refines the multiple, and leaves the doubtful ones" {
  tab = open_tab("/")
  expect tab.texts(css(".multiple")) == ["× 10.00"]
    and tab.attribute(css(".band"), "width") == "150"
  tab.click("Confirm the 14 where mark and weight agree")

  // Those are 50,340 g of bronze from 5,334 g of wax.
  expect tab.texts(css(".multiple")) == ["× 9.44"] and tab.attribute(css(".band"), "width") == "74"
  expect tab.is_visible("Learned from 14 confirmed pairs.") and tab.count(css(".counted")) == 14
  expect tab.texts(css(".proposed .bench-number"))
    == ["3", "10", "22", "8", "13", "12", "15", "5", "21"]

  // The joined casting is 9.92 times its two waxes, which is 5% over.
  tab.click("Confirm No. 8")
  expect tab.is_visible("16 of 27 waxes confirmed") and tab.texts(css(".multiple")) == ["× 9.44"]
  expect tab.attribute(css(".story circle:not(.counted)"), "cx") == "197"
}

test "a very different multiple changes the proposals, and not the confirmed matches" {
  tab = open_tab("/")
  tab.click("Confirm No. 8")
  tab.click("No. 13 is a short pour")
  tab.click("Adjust")
  tab.type("Starting multiple", "7.4")
  tab.press("enter")
  expect tab.texts(css(".multiple")) == ["× 7.40"]
    and tab.count(css("#entry-3.proposed .evidence", text: "weight")) == 0
  expect tab.texts(css(".confirmed .tag")) == ["H1", "H2", "H2", "H4", "H4"]
  expect tab.texts(css(".stamp")) == ["Confirmed", "Short pour"]
}

test "a setting that's out of range is turned down" {
  tab = open_tab("/")
  tab.click("Adjust")
  tab.type("Tolerance, in percent", "3")
  tab.type("Starting multiple", "0")
  tab.press("enter")
  expect tab.texts(css(".multiple")) == ["× 10.00"]
  expect tab.texts(css(".story text")) == ["−6%", "+6%", "light", "heavy"]
}

test "the keyboard reaches what each dot on the scale says" {
  tab = open_tab("/")
  tab.click("Confirm No. 2")
  tab.click("Confirm No. 8")
  tab.press_in("Adjust", "enter")
  expect tab.texts(css(".readings li")) == ["No. 2: × 9.48", "No. 8: × 9.92, left out"]
  expect tab.attribute(css("circle.counted"), "data-tip") == "No. 2: × 9.48"
}
