import test_tabs { css, open_tab }
import ../drawing/bird

with test_tabs

test "each sculpture's verdict follows her decisions" {
  tab = open_tab("/")
  expect tab.texts(css("figure h3"))
    == ["Fig. 1 Dancer", "Fig. 2 Grey Heron", "Fig. 3 Young Stag", "Fig. 4 Tide Urn"]
  expect tab.texts(css(".readiness"))
    == ["Still to confirm", "Still to confirm", "Needs a fresh wax", "Still to confirm"]
  tab.click("Confirm the 14 where mark and weight agree")
  for number in [3, 10, 22] { tab.click("Confirm No. {number}") }
  tab.click("No. 13 is a short pour")
  tab.click("No. 17 is D2 Left hand")
  expect tab.texts(css(".readiness"))
    == ["Still to confirm", "Needs a fresh wax", "Needs a fresh wax", "Ready to weld"]
  tab.click("Confirm No. 7")
  expect tab.texts(css("#figure-1 .readiness")) == ["Ready to weld"]
  expect tab.texts(css(".miniature")) == ["Ready", "New wax", "New wax", "Ready"]
  expect tab.texts(css("#figure-1 .standing"))
    == [2, 17, 7, 3, 19, 6, 10, 14, 22].map(it => "No. {it}")
  tab.click("Undo the match of No. 3")
  expect tab.texts(css("#figure-1 .readiness")) == ["Still to confirm"]
}

test "the drawing colors the same numbers as its parts list" {
  tab = open_tab("/")
  tab.click("Confirm No. 8")
  expect tab.texts(css("#figure-1 .is-tied text")) == ["2", "3"]
  expect tab.texts(css("#figure-2 .is-sound text")) == ["1", "2"]
  expect tab.texts(css("#figure-2 .is-suspect text")) == ["4"]
  expect tab.texts(css("#figure-2 .is-suspect button > *"))
    == ["4", "H4 Left wing", "Possibly short"]
  expect tab.texts(css("#figure-3 .is-missing text")) == ["3"]
  expect tab.texts(css(".gates")) == ["Cut the gate on No. 8 before welding."]
}

test "the short wing is drawn as the left wing" {
  tab = open_tab("/")
  wing = bird.slots.first_where(slot => slot.name == "left wing") else panic("a bird has wings")
  expect tab.attribute(css("#figure-2 .is-suspect .outline"), "d") == wing.shape.outline
  expect tab.attribute(css(".miniature .is-suspect .outline"), "d") == wing.shape.outline
}

test "a part leads to its entry in the lists" {
  tab = open_tab("/")
  tab.click(css(".part-name", text: "H2 Neck"))
  expect tab.is_focused(css("#entry-9"))
}
