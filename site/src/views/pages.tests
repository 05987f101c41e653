// What the page tests share.
import json
import test_tabs { BrowserTab, css, open_tab }
import time { Date }
import ../calendar { Calendar }
import ../rules/farm { Farm }
import ../rules/helpers { leftover_farm, today }

// A farm has the usual colors, unless its test changes them. These are their ages in weeks:
//
//     13 and 1  Green      11 and 23  Orange     9  Pink
//     12 and 0  Lilac      10 and 22  Silver     8  Teal
pub fn open_farm(saved: Farm, address: Str = "/") -> BrowserTab {
  tab = open_tab(address)
  store_farm(tab, saved)
  tab
}

pub fn open_leftovers(address: Str = "/", closed: [Int] = [23, 12]) -> BrowserTab {
  open_farm(leftover_farm(closed: closed), address: address)
}

// Loads the page afresh on saved text, which needn't be a farm.
pub fn open_text(saved: Str, address: Str = "/") -> BrowserTab {
  tab = open_tab(address)
  store_text(tab, saved)
  tab.reload()
  tab
}

// Saves a farm as another tab would. A tab that's frozen doesn't hear of it.
pub fn store_farm(tab: BrowserTab, saved: Farm, is_heard: Bool = true) {
  store_text(tab, json.encode(saved), is_heard: is_heard)
}

pub fn store_text(tab: BrowserTab, saved: Str?, is_heard: Bool = true) {
  tab.store(:unsent, "farm", saved, is_heard: is_heard)
}

pub fn stored_farm(tab: BrowserTab) -> Farm {
  json.decode<Farm>(stored_text(tab) else panic("nothing is saved"))
}

pub fn stored_text(tab: BrowserTab) -> Text? { tab.stored(:unsent, "farm") }

pub fn click_each(tab: BrowserTab, targets: [Str]) {
  for target in targets { tab.click(target) }
}

pub fn choose_file(tab: BrowserTab, contents: [u8]) {
  tab.add_file("backup.json", "application/json", contents)
  tab.type(css("input[type=file]"), "backup.json")
}

pub shared type FakeCalendar { pub day: Date }

pub FakeCalendar is Calendar {
  fn today(self) -> Date { @day }
}

// Months of timers would take too long to run, so a test sets the date and wakes the page.
pub fn wake(tab: BrowserTab) { tab.fire_event(css("html"), "visibilitychange") }
