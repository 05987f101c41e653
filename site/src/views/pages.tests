// What the page tests share.
import json
import test_tabs { BrowserTab, css, open_tab, wait }
import time { Date }
import ../rules/farm { Farm }
import ../rules/helpers { leftover_farm }
import ../state/calendar { Calendar }

// The shed comes last, so that a test which visits each in turn ends there.
pub table Screen | link: Str  | address: Str {
  search         | "Search"   | "/search"
  forecast       | "Forecast" | "/forecast"
  ledger         | "Ledger"   | "/ledger"
  log            | "Log"      | "/log"
  recovery       | "Recovery" | "/recovery"
  farm           | "Farm"     | "/farm"
  shed           | "Shed"     | "/"
}

// A farm has the usual colors, unless its test changes them. These are their ages in weeks:
//
//     13 and 1  Green      11 and 23  Orange     9  Pink
//     12 and 0  Lilac      10 and 22  Silver     8  Teal
pub fn open_farm(saved: Farm, address: Str = "/") -> BrowserTab {
  tab = open_tab(address)
  store_farm(tab, saved)
  tab
}

pub fn open_leftovers(address: Str = "/", closed: [Int] = [23, 12]) -> BrowserTab {
  open_farm(leftover_farm(closed: closed), address: address)
}

// Loads the page afresh on saved text, which needn't be a farm.
pub fn open_text(saved: Str, address: Str = "/") -> BrowserTab {
  tab = open_tab(address)
  store_text(tab, saved)
  tab.reload()
  tab
}

// Saves a farm as another tab would. A tab that's frozen doesn't hear of it.
pub fn store_farm(tab: BrowserTab, saved: Farm, is_heard: Bool = true) {
  store_text(tab, json.encode(saved), is_heard: is_heard)
}

pub fn store_text(tab: BrowserTab, saved: Str?, is_heard: Bool = true) {
  tab.store(:unsent, "farm", saved, is_heard: is_heard)
}

pub fn stored_farm(tab: BrowserTab) -> Farm {
  json.decode<Farm>(stored_text(tab) else panic("nothing is saved"))
}

pub fn stored_text(tab: BrowserTab) -> Text? { tab.stored(:unsent, "farm") }

pub fn click_each(tab: BrowserTab, targets: [Str]) {
  for target in targets { tab.click(target) }
}

// The day's bunches that are for export, rejected, overage and too young, as in "2 1 0 0".
pub fn fates(tab: BrowserTab) -> Text {
  expect tab.texts(css(".fates dt")) == ["For export", "Rejected", "Overage", "Too young"]
  tab.texts(css(".fates dd")).join(" ")
}

// What the shed says of the last bunch.
pub fn verdict(tab: BrowserTab) -> Text { tab.texts(css(".verdict > *")).join(" | ") }

// What the chosen field has hanging under each ribbon of export age, oldest first.
pub fn on_ribbons(tab: BrowserTab) -> List<Text> {
  tab.texts(css(".export .left")).map(it => it.replace(" hanging", ""))
}

pub fn chosen_field(tab: BrowserTab) -> Text? {
  pressed = tab.texts(css(".fields [aria-pressed=true]"))
  expect pressed.size <= 1
  pressed.first()
}

// A week's button, in a question or in Found late.
pub fn week_aged(age: Int) -> Text { css(".choice", showing: "{age} weeks old") }

// A question takes no answer for a moment, so that a quick tap can't give one.
pub fn wait_to_answer() { wait(400ms) }

// Answers a question that has just been asked.
pub fn answer_with(tab: BrowserTab, age: Int) {
  expect tab.is_disabled(week_aged(age))
  wait_to_answer()
  tab.click(week_aged(age))
}

// This leaves the tab on Farm.
pub fn download_backup(tab: BrowserTab) -> Text {
  click_each(tab, ["Farm", "Download a backup"])
  tab.downloads().last()?.text() else panic("nothing was downloaded")
}

// Restores a backup in another browser, and returns that tab, which is on Farm.
pub fn restore_elsewhere(backup: Str) -> BrowserTab {
  other = open_tab("/farm", browser: "office")
  choose_file(other, backup)
  other.click("Replace")
  other
}

// What a tab saves when it loads the sample.
pub fn sample_as_loaded() -> Text? {
  other = open_tab("/farm", browser: "office")
  click_each(other, ["Load the sample", "Replace"])
  stored_text(other)
}

pub fn choose_file(tab: BrowserTab, contents: [u8]) {
  tab.add_file("backup.json", "application/json", contents)
  tab.type(css("input[type=file]"), "backup.json")
}

pub shared type FakeCalendar { pub day: Date }

pub FakeCalendar is Calendar {
  fn today(self) -> Date { @day }
}

// Months of timers would take too long to run, so a test sets the date and wakes the page.
pub fn wake(tab: BrowserTab) { tab.fire_event(css("html"), "visibilitychange") }
