import json
import test_tabs { BrowserTab, css, open_tab }
import ../job { Job }
import ../paste/sheet { Sheet }
import ../rules/pour { Pairing }

// Opens the page with this text in the browser's storage.
pub fn open_saved(saved: Str) -> BrowserTab {
  tab = open_tab("/")
  tab.store(:local, "wax-to-bronze", saved)
  tab
}

pub fn open_job(job: Job) -> BrowserTab { open_saved(json.encode(job)) }

pub fn job_of(waxes: Str, castings: Str) -> Job {
  Job {}.with_lists(Sheet { text: waxes }, Sheet { text: castings })
}

pub fn open_pour(waxes: Str, castings: Str) -> BrowserTab { open_job(job_of(waxes, castings)) }

// Opens the page, and enters the lists of a new pour without matching them yet.
pub fn enter_lists(waxes: Str, bench: Str) -> BrowserTab {
  tab = open_tab("/")
  tab.click("New pour")
  tab.type("Wax room's list", waxes)
  tab.type("Weights after cutoff", bench)
  tab
}

pub const hare_waxes = "Hare:\nA1 Head 100\nA2 Body 500\nA3 Tail 72\nA4 Base 900"

// The hare's body and base are sound, its head is a short pour, and its tail never came out.
pub fn open_failed_hare() -> BrowserTab {
  var job = job_of(hare_waxes, "#1 A1 700\n#2 A2 5000\n#3 A4 9000")
  job.pour.confirm(Pairing { casting: 0, wax: 0 }, :short)
  job.pour.confirm(Pairing { casting: 1, wax: 1 }, :sound)
  job.pour.confirm(Pairing { casting: 2, wax: 3 }, :sound)
  open_job(job)
}

// Adds these lines to a hare of three pairs. Once they're confirmed, they teach a multiple of 10.
pub fn open_taught_hare(waxes: Str, castings: Str, confirmed: Int = 3) -> BrowserTab {
  var job = job_of(
    "Hare:\nA1 Head 100\nA2 Body 500\nA3 Base 900\n{waxes}",
    "#1 A1 1000\n#2 A2 5000\n#3 A3 9000\n{castings}",
  )
  for at in 0..confirmed { job.pour.confirm(Pairing { casting: at, wax: at }, :sound) }
  open_job(job)
}

// Each entry of one kind, as its waxes' names and weights, its castings' numbers and how far off
// they are.
pub fn read_entries(tab: BrowserTab, kind: Str) -> List<Text> {
  tab.texts(
    css(".{kind} .wax .name, .{kind} .wax .weight, .{kind} .bench-number, .{kind} .deviation")
  )
}

pub fn add_castings(tab: BrowserTab, lines: Str) {
  tab.click("Edit lists")
  tab.type("Weights after cutoff", "{tab.value("Weights after cutoff")}\n{lines}")
  tab.click("Match these lists")
}

// The sections that are asked for, already ordered and to be canceled.
pub fn order_rows(tab: BrowserTab) -> List<Text> {
  ["needed", "already-ordered", "to-cancel"].map(it => tab.texts(css(".{it} .tick")).join(", "))
}

pub fn copy_order(tab: BrowserTab) -> Text? {
  tab.click("Copy the order")
  tab.copied()
}

pub fn record_fresh_wax(tab: BrowserTab, section: Str, weight: Str) {
  tab.click("Record a fresh wax for {section}")
  tab.type("Weight", weight)
  tab.click(css("dialog .primary"))
}
