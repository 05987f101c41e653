import test_tabs { BrowserTab, css }
import ../rules/helpers { aged, farm_with, line_for, north }
import ./pages { click_each, open_farm }

with test_tabs

table Form | screen: Str | button: Str      | field: Str {
  order    | "Shed"      | "Set order"      | "Boxes ordered"
  loss     | "Search"    | "Write off"      | "Bunches lost"
  tagging  | "Ledger"    | "Record tagging" | "North"
  mistake  | "Log"       | "Take back"      | "Bunches to take back"
  name     | "Farm"      | "Rename North"   | "Name"
  ages     | "Farm"      | "Change ages"    | "Oldest for export"
}

fn open_form(screen: Str, button: Str) -> BrowserTab {
  var saved = farm_with([(aged(north, 12), 30)])
  saved.journal.add(line_for(aged(north, 12), :passed), 20)
  tab = open_farm(saved, address: "/forecast")
  click_each(tab, [screen, button])
  tab
}

test "what's typed in a form outlasts Escape and Back, until the person lets it go" {
  form = Form.all[each(0..6)]
  tab = open_form(form.screen, form.button)
  tab.type(form.field, "14")
  tab.back()
  tab.press("escape")
  tab.click("Keep editing")
  expect tab.value(form.field) == "14"
  tab.press("escape")
  tab.click("Discard")
  expect tab.count(css("dialog")) == 0
}

test "the browser asks before a reload just when something has been typed" {
  tab = open_form("Ledger", "Record tagging")
  tab.reload()
  expect tab.browser_messages() == []
  tab.click("Record tagging")
  tab.type("North", "14")
  tab.reload()
  expect tab.browser_messages() == ["Leave site?"]
}

test "Escape closes a form that hasn't been touched" {
  form = Form.all[each(0..6)]
  tab = open_form(form.screen, form.button)
  tab.press("escape")
  expect tab.count(css("dialog")) == 0
}
