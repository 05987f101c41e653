import test_tabs { BrowserTab, css, open_tab, role }
import ../rules/helpers { aged, farm_with, line_for, norte_farm, north, south }
import ./pages {
  Screen, choose_file, click_each, download_backup, fates, open_farm, open_text, restore_elsewhere,
  sample_as_loaded, store_farm, store_text, stored_farm, stored_text,
}

with test_tabs

test "a visitor leaves the sample, sets up a farm and counts its first bunch" {
  tab = open_tab("/")
  expect tab.is_visible("This is a sample farm.")
  click_each(tab, ["Start your own", "Replace", "Shed", "Add your fields"])
  tab.type("New field", "Norte")
  click_each(tab, ["Add field", "Shed", "Record the tagging", "Record tagging"])
  tab.type("Week", "Silver, week 52, from Dec 21, 2026")
  tab.type("Norte", "40")
  click_each(tab, ["Save", "Shed", "Norte", "Silver"])
  tab.reload()
  expect tab.is_visible("39 hanging") and not tab.is_visible("This is a sample farm.")
}

test "a backup moves the farm to another browser" {
  tab = open_farm(farm_with([(aged(north, 10), 30)]))
  click_each(tab, ["North", "Silver"])
  other = restore_elsewhere(download_backup(tab))
  other.click("Ledger")
  expect other.texts(css(".equation dd")) == ["30", "1", "0", "29"]
}

test "a backup is restored even if an earlier version counted a bunch for a removed field" {
  var saved = farm_with([(aged(north, 10), 30)])
  saved.remove_field(south)
  saved.journal.add(line_for(aged(south, 10), :passed), 1)
  tab = restore_elsewhere(backup.write(saved))
  expect tab.texts(css(".field-name")) == ["North", "Removed field 2"]
  tab.click("Ledger")
  expect tab.texts(css(".equation dd")) == ["30", "1", "0", "30", "1"]
}

test "a wrong file, or a change of mind, leaves the records alone" {
  tab = open_farm(farm_with([]), address: "/farm")
  choose_file(tab, "[1, 2]")
  expect tab.is_visible("That file isn't a backup from this page.")
  click_each(tab, ["Load the sample", "Cancel", "Start an empty farm", "Cancel"])
  expect tab.texts(css(".field-name")) == ["North", "South"]
}

test "agreeing to replace the sample doesn't erase a farm that another tab has begun" {
  tab = open_tab("/")
  tab.click("Start your own")
  store_farm(tab, farm_with([(aged(north, 10), 30)]), is_heard: each(true, false))
  expect tab.is_visible("This replaces the sample, and anything that you've added to it.")
  click_each(tab, ["Replace", "Ledger"])
  expect tab.texts(css(".equation dd")) == ["30", "0", "0", "30"]
  expect tab.is_visible("The records have just changed, so nothing was replaced.")
  click_each(tab, ["Farm", "Start an empty farm", "Replace", "Ledger"])
  expect tab.texts(css(".equation dd")) == ["0", "0", "0", "0"]
}

test "a count that can't be saved is reported, and is still in a backup" {
  tab = open_farm(farm_with([]))
  tab.set_storage_full(true)
  click_each(tab, ["North", "Silver", "Silver"])
  expect backup.read(download_backup(tab))?.recent.size == 2
  expect tab.has_text(role(:alert), "couldn't save")
}

fn count_two_unsaved() -> BrowserTab {
  tab = open_farm(norte_farm())
  tab.set_storage_full(true)
  click_each(tab, ["Norte", "Orange", "Orange", "Farm"])
  tab.back()
  tab.click("Farm")
  expect tab.is_visible("Your farm") and tab.browser_messages() == []
  tab
}

test "with unsaved taps, a reload asks, and moving between screens doesn't" {
  tab = count_two_unsaved()
  tab.reload()
  expect tab.browser_messages() == ["Leave site?"]
}

test "once the taps are saved after all, a reload doesn't ask" {
  tab = count_two_unsaved()
  tab.set_storage_full(false)
  click_each(tab, ["Shed", "Orange"])
  tab.reload()
  expect tab.browser_messages() == [] and fates(tab) == "3 0 0 0"
}

test "a tab with unsaved taps stops counting once another has replaced the farm" {
  tab = count_two_unsaved()
  tab.click("Shed")
  tab.set_storage_full(false)
  sample = sample_as_loaded()
  is_heard = each(true, false)
  store_text(tab, sample, is_heard: is_heard)
  if not is_heard { tab.click("Orange") }
  expect tab.is_disabled("Orange") and tab.has_text(css("main > .alert"), "replaced the farm")
  expect backup.read(download_backup(tab))?.recent.size == 2
  expect stored_text(tab) == sample
}

test "a replacement that can't be saved yet is still this tab's to count in" {
  tab = count_two_unsaved()
  click_each(tab, ["Load the sample", "Replace", "Silver"])
  expect tab.is_visible("La Ceiba, 10 weeks old")
}

test "records that can't be read are reported, and no screen shows a farm" {
  tab = open_text("damaged")
  for screen in Screen.all {
    tab.click(role(:link, screen.link))
    expect tab.has_text(role(:alert), "couldn't be read")
    expect tab.count(css("[data-ribbon], .sample, table, .field-name")) == 0
  }

  for key in ["1", "o"] { tab.press(key) }
  tab.reload()
  expect tab.has_text(role(:alert), "couldn't be read")
  expect stored_text(tab) == "damaged"
}

test "with records that can't be read, Recovery offers only the ways out" {
  tab = open_text("damaged", address: "/recovery")
  expect tab.texts(css("h1")) == ["Your records need attention"] and tab.count(css("table")) == 0
  expect tab.texts(css("main .row > *"))
    == ["Download the unreadable text", "Restore a backup", "Start an empty farm"]
  expect tab.count(css("main > :not(h1, .alert, .row)")) == 0
}

test "unreadable records are downloaded exactly as they were saved" {
  text = each("damaged", "", " \{\"fields\": [\"Río\r\n")
  tab = open_tab("/")
  store_text(tab, text)
  tab.click("Download the unreadable text")
  expect tab.downloads()[0].text() == text
}

const will_be_replaced =
  "The unreadable records will be replaced. Download them first if you may want them."

test "unreadable records stay until someone agrees to replace them" {
  tab = open_text("damaged")
  tab.click("Start an empty farm")
  expect tab.is_visible(will_be_replaced)
  tab.click("Cancel")
  expect tab.has_text(role(:alert), "couldn't be read") and stored_text(tab) == "damaged"
  choose_file(tab, backup.write(norte_farm()))
  expect tab.is_visible(will_be_replaced) and stored_text(tab) == "damaged"
  click_each(tab, ["Replace", "Ledger"])
  expect tab.texts(css(".equation dd")) == ["120", "0", "0", "120"]
  expect tab.count(role(:alert), showing: "couldn't be read") == 0
}

test "agreeing to replace one thing doesn't replace what has taken its place" {
  (asked, found) = each(
    (none, "damaged"),
    (some("damaged"), "damaged again"),
    (some("damaged"), backup.write(norte_farm())),
  )
  tab = open_tab("/farm")
  store_text(tab, asked)
  tab.click("Start an empty farm")
  store_text(tab, found, is_heard: each(true, false))
  tab.click("Replace")
  expect stored_text(tab) == found
}

test "a farm that replaces unreadable records is kept while storage is full" {
  tab = open_text("damaged")
  tab.set_storage_full(true)
  click_each(tab, ["Start an empty farm", "Replace"])
  expect tab.has_text(role(:alert), "couldn't save")
  tab.set_storage_full(false)
  tab.type("New field", "Norte")
  tab.click("Add field")
  tab.reload()
  expect tab.texts(css(".field-name")) == ["Norte"]
}

test "a backup is restored over records that can't be read, which are set aside" {
  tab = open_text("damaged", address: "/farm")
  choose_file(tab, backup.write(farm_with([])))
  tab.click("Replace")
  tab.reload()
  expect tab.texts(css(".field-name")) == ["North", "South"]
  expect tab.stored(:unsent, "farm.unread") == "damaged"
}

test "unreadable records that are too large to set aside can still be replaced" {
  set_time_limit(120s)
  tab = open_tab("/")

  // Asking for a layout moves the test to Chromium, whose storage has a real limit.
  _ = tab.bounding_box(css("main"))
  store_text(tab, "damaged ".repeat(500_000))
  click_each(tab, ["Start an empty farm", "Replace"])
  expect tab.texts(role(:alert)) == []
  tab.reload()
  expect stored_farm(tab).fields.is_empty() and tab.is_visible("Your farm")
}
