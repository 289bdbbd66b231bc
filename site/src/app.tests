import test_tabs { css, open_tab }

with test_tabs

test "the sample shows each piece of both lists once" {
  tab = open_tab("/")
  expect tab.texts(css(".total")) == ["27 sections, 10,902 g", "26 castings, 100,834 g"]
  expect Set.of(tab.texts(css(".wax .tag"))).size == 27 and tab.count(css(".wax")) == 27
  numbers = tab.texts(css(".bench-number")).filter_map(text => text.to_int())
  expect numbers.sorted() == List.filled_by(26, at => at + 1)
}

test "a casting faces its wax, with the prediction and how far off it is" {
  tab = open_tab("/")
  expect tab.texts(css("#entry-0 .piece > *"))
    == ["D1", "Head", "212 g", "2,120 g", "2", "d-1", "2,010 g", "−5.2%"]
  expect ["0", "3", "6"].flat_map(id => tab.texts(css("#entry-{id} .evidence")))
    == ["mark", "weight", "part mark"]
}

test "the hands, the gate, the short wing and the leftovers are all pointed out" {
  tab = open_tab("/")
  expect tab.texts(css(".tied .wax .name")) == ["Left hand", "Right hand"]
  expect tab.texts(css(".tied .bench-number")) == ["7", "17"]
    and tab.count(css(".tied .leaders path")) == 4
  expect tab.texts(css("#entry-9 .tag")) == ["H1", "H2", "H2"]
  expect tab.attribute(css("#entry-9 .leaders path:last-of-type"), "d")
    == "M8 75 C50 75 50 50 92 50"
  expect tab.texts(css(".flagged .remark"))
    == ["Possible short pour: it's 1,080 g light. Look for rounded or missing edges."]
  expect tab.texts(css(".left-over .weight")) == ["156 g", "142 g"]
}

test "the page fits a phone" {
  tab = open_tab("/")
  tab.resize(360, 800)
  expect not tab.overflows_horizontally(css("html"))
}

test "random clicking and typing never breaks the page" {
  set_time_limit(120s)
  open_tab("/").run_random_steps(80)
}
