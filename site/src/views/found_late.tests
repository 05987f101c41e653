import test_tabs { BrowserTab, css, open_tab }
import ../rules/closing
import ../rules/helpers {
  aged, cycle_from, farm_with, north, now, shed_farm, today, with_old_fruit,
}
import ./pages { click_each, fates, open_farm, open_leftovers, stored_farm, week_aged }

with test_tabs

// Norte's harvested, unfound and hanging, in the ribbon of this age.
fn norte(tab: BrowserTab, age: Int) -> List<Int> {
  balance = stored_farm(tab).ledger().balance(aged(north, age))
  [balance.harvested, balance.unfound(), balance.hanging()]
}

test "a bunch that's found late moves with its reason, and reasons and Undo follow it" {
  tab = open_leftovers()
  expect not tab.is_visible("Found late")
  click_each(tab, ["Norte", "Orange", "Scarred", "Found late"])
  expect tab.texts(css(".choice"))
    == ["Orange wk 39 23 weeks old Overage, so not for the order · 3 unfound"]
  tab.click(css(".choice"))
  expect fates(tab) == "0 1 0 0" and norte(tab, 23) == [98, 2, 0] and norte(tab, 11) == [0, 0, 100]
  expect not tab.is_visible("Found late")
  tab.click("Scarred")
  expect fates(tab) == "0 0 1 0"
  tab.click("Undo")
  expect norte(tab, 23) == [97, 3, 0]
  click_each(tab, ["Sur", "Orange"])
  expect fates(tab) == "1 0 0 0" and not tab.is_visible("Found late")
}

test "Found late can be cancelled" {
  tab = open_leftovers()
  click_each(tab, ["Norte", "Orange", "Found late"])
  if each(true, false) { tab.click("Cancel") } else { tab.press("escape") }
  expect tab.count(css(".choice")) == 0 and fates(tab) == "1 0 0 0"
}

test "Found late works by keyboard, oldest week first, and the keys go on counting" {
  var saved = farm_with([(aged(north, 10), 9), (aged(north, 18), 2), (aged(north, 26), 1)])
  saved.change_colors(none, cycle_from(now - 10, [:red, :blue, :white, :green]))
  _ = closing.close(edit saved, [now - 18, now - 26], today)
  tab = open_farm(saved)
  for key in ["f", "1", "r"] { tab.press(key) }
  if each(true, false) { tab.press("f") } else { tab.press_in("Found late", "enter") }
  expect tab.texts(css(".choice b")) == ["26 weeks old", "18 weeks old"]

  // No key counts behind the dialog, and Enter chooses nothing until Tab has reached a week.
  for key in ["r", "enter", "tab", "enter"] { tab.press(key) }
  expect norte(tab, 26) == [1, 0, 0] and fates(tab) == "0 0 1 0"
  for key in ["f", "tab", "enter", "x", "4", "r"] { tab.press(key) }
  expect norte(tab, 26) == [0, 1, 0] and norte(tab, 18) == [1, 1, 0] and fates(tab) == "1 1 0 0"
}

test "the keys are still heard once the button that had the focus has gone" {
  tab = open_leftovers()
  click_each(tab, ["Norte", "Orange", "Found late", css(".choice")])
  tab.press("z")
  expect fates(tab) == "0 0 0 0"
}

test "nothing moves if another tab changes the last bunch, or the week, while it asks" {
  tab = open_leftovers()
  click_each(tab, ["Norte", "Orange", "Orange", "Found late"])
  steps = each("Loma,Lilac", "Undo", "Scarred", "Recovery,Reopen week 39")
  click_each(open_tab("/"), steps.split(',').list())
  before = stored_farm(tab)
  tab.click(css(".choice"))
  expect stored_farm(tab) == before
  expect tab.is_visible("The records have just changed, so no bunch was moved.")
}

test "the dialog is still there when the clerk comes back to the shed" {
  tab = open_farm(with_old_fruit(shed_farm(), is_closed: true))
  click_each(tab, ["Log", "Shed", "Sur", "Orange", "Found late"])
  tab.back()
  click_each(tab, ["Shed", css(".choice", showing: "wk 39")])
  expect fates(tab) == "0 0 1 0"
}

test "the dialog outlasts this tab's own replacing of the farm, but moves nothing" {
  tab = open_farm(with_old_fruit(shed_farm(), is_closed: true), address: "/farm")
  click_each(tab, ["Shed", "Sur", "Orange", "Found late"])
  tab.back()
  click_each(tab, ["Load the sample", "Replace"])
  expect tab.is_visible("Another tab has replaced the farm, so this bunch can't be moved.")
  before = stored_farm(tab)
  tab.click(week_aged(23))
  expect stored_farm(tab) == before and tab.count(css("dialog, .toast")) == 0
}
