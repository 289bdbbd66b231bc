import json
import test_tabs { BrowserTab, css, open_tab }
import ../job { Job }
import ../paste/sheet { Sheet }
import ../rules/pour { Pairing }

pub fn open_pour(waxes: Str, castings: Str) -> BrowserTab {
  tab = open_tab("/")
  tab.store(
    :local,
    "wax-to-bronze",
    json.encode(Job {}.with_lists(Sheet { text: waxes }, Sheet { text: castings })),
  )
  tab
}

// Opens the page, and enters the lists of a new pour without matching them yet.
pub fn enter_lists(waxes: Str, bench: Str) -> BrowserTab {
  tab = open_tab("/")
  tab.click("New pour")
  tab.type("Wax room's list", waxes)
  tab.type("Weights after cutoff", bench)
  tab
}

pub const hare_waxes = "Hare:\nA1 Head 100\nA2 Body 500\nA3 Tail 72\nA4 Base 900"

// The hare's body and base are sound, its head is a short pour, and its tail never came out.
pub fn open_failed_hare() -> BrowserTab {
  var job = Job {}.with_lists(
    Sheet { text: hare_waxes },
    Sheet { text: "#1 A1 700\n#2 A2 5000\n#3 A4 9000" },
  )
  job.pour.confirm(Pairing { casting: 0, wax: 0 }, :short)
  job.pour.confirm(Pairing { casting: 1, wax: 1 }, :sound)
  job.pour.confirm(Pairing { casting: 2, wax: 3 }, :sound)
  tab = open_tab("/")
  tab.store(:local, "wax-to-bronze", json.encode(job))
  tab
}

// Adds these lines to a hare whose three pairs are confirmed, and teach a multiple of 10.
pub fn open_taught_hare(waxes: Str, castings: Str) -> BrowserTab {
  var job = Job {}.with_lists(
    Sheet { text: "Hare:\nA1 Head 100\nA2 Body 500\nA3 Base 900\n{waxes}" },
    Sheet { text: "#1 A1 1000\n#2 A2 5000\n#3 A3 9000\n{castings}" },
  )
  for at in 0..3 { job.pour.confirm(Pairing { casting: at, wax: at }, :sound) }
  tab = open_tab("/")
  tab.store(:local, "wax-to-bronze", json.encode(job))
  tab
}

// Each entry of one kind, as its sections, its casting's number and how far off that is.
pub fn read_entries(tab: BrowserTab, kind: Str) -> Text {
  tab.texts(css(".{kind} .wax .name, .{kind} .bench-number, .{kind} .deviation")).join(" ")
}

pub fn add_castings(tab: BrowserTab, lines: Str) {
  tab.click("Edit lists")
  tab.type("Weights after cutoff", "{tab.value("Weights after cutoff")}\n{lines}")
  tab.click("Match these lists")
}

// The sections that are asked for, already ordered and to be canceled.
pub fn order_rows(tab: BrowserTab) -> List<Text> {
  ["needed", "already-ordered", "to-cancel"].map(it => tab.texts(css(".{it} .tick")).join(", "))
}

pub fn copy_order(tab: BrowserTab) -> Text? {
  tab.click("Copy the order")
  tab.copied()
}

pub fn record_fresh_wax(tab: BrowserTab, section: Str, weight: Str) {
  tab.click("Record a fresh wax for {section}")
  tab.type("Weight", weight)
  tab.click(css("dialog .primary"))
}
