import json
import test_tabs { BrowserTab, open_tab }
import ../job { Job }
import ../paste/sheet { Sheet }

pub fn open_pour(waxes: Str, castings: Str) -> BrowserTab {
  tab = open_tab("/")
  tab.store(
    :local,
    "wax-to-bronze",
    json.encode(Job {}.with_lists(Sheet { text: waxes }, Sheet { text: castings })),
  )
  tab
}

// Opens the page, and enters the lists of a new pour without matching them yet.
pub fn enter_lists(waxes: Str, bench: Str) -> BrowserTab {
  tab = open_tab("/")
  tab.click("New pour")
  tab.type("Wax room's list", waxes)
  tab.type("Weights after cutoff", bench)
  tab
}
