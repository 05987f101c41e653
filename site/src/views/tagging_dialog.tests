import test_tabs { BrowserTab, css }
import ../rules/helpers { farm_with, north, south }
import ./pages { click_each, open_farm, stored_farm }

with test_tabs

const this_week = "Lilac, week 9, from Mar 1, 2027"
const earlier_week = "Orange, week 51, from Dec 14, 2026"

fn open_sheet() -> BrowserTab {
  tab = open_farm(farm_with([]), address: "/ledger")
  tab.click("Record tagging")
  tab
}

test "a mistyped figure has to be corrected before another week is chosen" {
  tab = open_sheet()
  tab.type("North", "12o")
  tab.type("Week", earlier_week)
  expect tab.value("North") == "12o" and tab.is_focused("North")
  expect tab.is_visible("Correct the figure before you choose another week.")
  tab.type("North", "120")
  tab.type("Week", earlier_week)
  expect not tab.is_visible("Correct the figure before you choose another week.")
  tab.type("North", "70")
  tab.click("Save")
  expect tab.texts(css("tbody tr")) == [
    "North Orange wk 51 11 weeks 70 0 0 70 Cut by Sunday",
    "North Lilac wk 9 0 weeks 120 0 0 120 Growing",
  ]
}

test "a stray Escape doesn't drop the weeks that have been typed" {
  tab = open_sheet()
  tab.type("North", "120")
  tab.type("Week", earlier_week)
  tab.type("South", "70")
  tab.press("escape")
  click_each(tab, ["Keep editing", "Save"])
  expect tab.texts(css(".equation dd")) == ["190", "0", "0", "190"]
}

table Figure | text: Str | bunches: Int? {
  whole      | "250"     | 250
  blank      | ""        | 0
  mistyped   | "12o"     | none
  too_many   | "100000"  | none
}

test "a sheet is saved just when every figure reads, and then all of it is" {
  entries = [
    (this_week, "North", north, Figure.all[each(0..4)]),
    (earlier_week, "South", south, Figure.all[each(0..4)]),
    (this_week, "North", north, Figure.whole),
  ]
  tab = open_sheet()
  var sheet = Map<Lot, Figure>()
  for (wanted, name, field, figure) in entries {
    tab.type("Week", wanted)
    week: Week = tab.value("Week").to_int() else panic("that isn't a week")
    tab.type(name, figure.text)
    sheet[Lot { field, week }] = figure
  }

  tab.click("Save")
  is_saved = not tab.is_visible("Save")
  expect is_saved == sheet.all((_, figure) => figure.bunches is not none)
  saved = stored_farm(tab).ledger()
  expect sheet.all(
    (lot, figure) => saved.hanging(lot) == (if is_saved { figure.bunches } else { 0 })
  )
}
