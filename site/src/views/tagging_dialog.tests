import test_tabs { BrowserTab, css }
import ../rules/helpers { farm_with }
import ./pages { open_farm }

with test_tabs

const earlier_week = "Red, week 51, from Dec 14, 2026"

fn open_sheet() -> BrowserTab {
  tab = open_farm(farm_with([]), address: "/ledger")
  tab.click("Record tagging")
  tab
}

test "a mistyped figure has to be corrected before another week is chosen" {
  tab = open_sheet()
  tab.type("North", "12o")
  tab.type("Week", earlier_week)
  expect tab.value("North") == "12o" and tab.is_focused("North")
  expect tab.is_visible("Correct the figure before you choose another week.")
  tab.type("North", "120")
  tab.type("Week", earlier_week)
  expect not tab.is_visible("Correct the figure before you choose another week.")
  tab.type("North", "70")
  tab.click("Save")
  expect tab.texts(css("tbody tr")) == [
    "North Red wk 51 11 weeks 70 0 0 70 Cut by Sunday",
    "North Blue wk 9 0 weeks 120 0 0 120 Growing",
  ]
}
