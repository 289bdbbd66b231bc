import test_tabs { css }
import ./helpers { open_pour, open_taught_hare, order_rows, read_entries }

with test_tabs

test "a tie between two sculptures says which wax is whose" {
  tab = open_pour("Hare, Head, 100\nFox, Head, 100", "1000")
  expect tab.texts(css(".tied .wax .name")) == ["Head (Hare)", "Head (Fox)"]
  tab.click("No. 1 is Head (Fox)")
  expect tab.texts(css(".readiness")) == ["Needs a fresh wax", "Ready to weld"]
}

test "picking a hand for a light casting asks for her verdict too" {
  tab = open_pour("A1 Left hand 40\nA2 Right hand 40", "400\n290")
  tab.click("No. 2 is A1 Left hand, but light")
  tab.click("It's a short pour")
  expect tab.texts(css(".standing")) == ["Short pour", "Proposed"]
  tab.click("Undo the match of No. 2")
  tab.click("No. 2 is A2 Right hand, but light")
  tab.click("It's sound")
  expect tab.texts(css(".standing")) == ["Proposed", "No. 2"]
}

test "each entry that needs a closer look says why" {
  tab = open_pour(
    "A1 100\nA2 700\nA3 2000\nA4 3000\nA5 9000\nA6 9000",
    "A1 1250\nZ9 7000\n52000\n90000",
  )
  expect tab.texts(css(".remark")) == [
    "It's 250 g heavy. Look for a sprue or core left in, or a misread mark.",
    "The mark on No. 2 doesn't agree, so check that it's misread.",
    "It weighs as much as these two together. Look for a gate joining them.",
    "Your call: the marks and weights can't settle this, so go by eye. There are more waxes than castings.",
  ]
}

test "three sections on one gate wait to be cut apart, and none is ordered afresh" {
  tab = open_pour("A1 100\nA2 250\nA3 400", "A1+A2+A3 7700")
  expect tab.texts(css(".remark"))
    == ["No. 1 shows more than two marks. Cut its gates, and list each piece's weight."]
  expect tab.is_visible("No fresh wax is needed so far.")
}

test "an ear that's still on its body isn't ordered afresh" {
  tab = open_pour("A1 Body 1000\nA2 Ear 30", "A1+A? 10400")
  expect tab.texts(css(".proposed .wax .tag")) == ["A1", "A2"]
  expect tab.is_visible("No fresh wax is needed so far.")
}

test "a recast wing's short pour isn't offered as the tail without a word about its mark" {
  tab = open_pour("A1 Wing 400\nA2 Tail 330", "A1 2800\nA1 4000")
  expect tab.has_text(css("#entry-1 .remark"), "The mark on No. 1 doesn't agree")
}

test "a large tie offers the closest few, and only those are ruled out" {
  tab = open_pour(List.filled_by(8, at => "L{at} Leaf {1007 - at}").join("\n"), "10000")
  expect tab.texts(css(".option")) == [2, 3, 4, 5, 6, 7].map(at => "L{at} Leaf")
  expect tab.is_visible("or 2 more")
  tab.click("More for No. 1")
  tab.click("It's none of these")
  expect tab.texts(css(".option")) == ["L0 Leaf", "L1 Leaf"]
}

test "a pour of 120 identical leaves can still be worked through" {
  set_time_limit(120s)
  tab = open_pour(
    List.filled_by(120, at => "L{at} Leaf 50").join("\n"),
    "500\n".repeat(110) + "1030\n".repeat(5),
  )
  tab.click("No. 1 is L0 Leaf")
  expect tab.count(css(".wax")) == 120 and tab.count(css(".casting")) == 115
  expect tab.is_visible("1 of 120 waxes confirmed")
}

test "each piece is drawn once when a tie and a gate both span two sculptures" {
  tab = open_pour(
    "A1, Hare, Head, 100\nF1, Fox, Head, 100\nF2, Fox, Body, 700\nA2, HARE, Body, 500\nA3, hare, Ear, 9",
    "1000\nA2+F2 12100\n3",
  )
  expect tab.texts(css(".spread h3")) == ["Hare", "Fox", "On the bench, with no wax"]
  expect tab.texts(css(".wax .tag")) == ["A1", "F1", "A3", "F2", "A2"]
  expect tab.texts(css(".bench-number")) == ["1", "2", "3"]
  tab.click("No. 1 is F1 Head")
  tab.click("Confirm No. 2")
  expect tab.texts(css(".wax .tag")) == ["A1", "A3", "F1", "F2", "A2"]
  expect tab.texts(css(".readiness")) == ["Needs a fresh wax", "Ready to weld"]
}

test "a sculpture isn't ready while a wax whose section was left blank is missing" {
  tab = open_pour("D1, Dancer, Head, 212\nF1, Fox, Head, 900\nD2, Dancer, , 38", "D1 2120\nF1 9000")
  tab.click("Confirm the 2 where mark and weight agree")
  expect tab.texts(css("figure h3")) == ["Fig. 1 Dancer", "Fig. 2 Fox"]
  expect tab.texts(css(".readiness")) == ["Needs a fresh wax", "Ready to weld"]
}

const torso_and_ear = "B1 Torso 400\nB2 Ear 60"

test "a joined short pour is flagged, however little of its second mark can be read" {
  tab = open_taught_hare(torso_and_ear, "#4 {each("B1+B2", "B1+?2", "B1+?")} 3900")
  expect read_entries(tab, "proposed") == ["Torso", "400 g", "Ear", "60 g", "4", "−15.2%"]
  expect tab.texts(css(".flagged .remark"))
    == ["Possible short pour: it's 700 g light. Look for rounded or missing edges."]
}

test "an offer says so if there's no free wax for a casting's second mark" {
  tab = open_taught_hare(torso_and_ear, "#4 B1+? 3900\n#5 B2 600")
  expect read_entries(tab, "proposed")
    == ["Torso", "400 g", "4", "−2.5%", "Ear", "60 g", "5", "0.0%"]
  expect tab.texts(css(".remark"))
    == ["No. 4 has a second mark, but no free wax to go with it. Look for another section on it."]
}

test "three sections on one gate aren't ordered afresh if a mark is partly legible" {
  mark = each("B1+B2+?3", "B1+?2+?3")
  tab = open_taught_hare("B1 Paw 200\nB2 Ear 60\nB3 Tail 90", "#4 {mark} 3550")
  expect read_entries(tab, "tied") == ["Paw", "200 g", "Ear", "60 g", "Tail", "90 g", "4"]
  expect tab.texts(css(".remark"))
    == ["No. 4 shows more than two marks. Cut its gates, and list each piece's weight."]
  expect tab.is_visible("No fresh wax is needed so far.")
}

test "B1.1 isn't B11, so a short paw isn't a sound rump" {
  tab = open_taught_hare("B1.1 Paw 190\nB11 Rump 140", "#4 B1.1 1400")
  expect read_entries(tab, "proposed") == ["Paw", "190 g", "4", "−26.3%"]
  expect tab.has_text(css(".flagged .remark"), "Possible short pour: it's 500 g light.")
  expect order_rows(tab) == ["Rump", "", ""]
}
