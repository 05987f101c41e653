import test_tabs { BrowserTab, css, in_row }
import ../rules/helpers { aged, farm_with, north, south }
import ./pages { click_each, open_farm }

with test_tabs

fn open_search() -> BrowserTab {
  saved = farm_with([
    (aged(north, 12), 1),
    (aged(north, 11), 40),
    (aged(north, 10), 90),
    (aged(south, 12), 3),
    (aged(south, 13), 2),
  ])
  open_farm(saved, address: "/search")
}

test "the field with most overdue fruit comes first, with its oldest ribbon on top" {
  tab = open_search()
  expect tab.is_visible("Mar 1, 2027: 6 bunches overdue, and 40 that will be on Monday.")
  expect tab.texts(css(".heading")) == ["South 5 overdue", "North 1 overdue"]
  expect tab.texts(css(".lots li")) == [
    "Green wk 49 2 bunches 13 weeks old Write off",
    "Lilac wk 50 3 bunches 12 weeks old Write off",
    "Lilac wk 50 1 bunch 12 weeks old Write off",
    "Orange wk 51 40 bunches Cut by Sunday to export",
  ]
  expect tab.count(css(".bunch")) == 6 and tab.count(css(".bunch[data-ribbon=green]")) == 2
}

test "an overdue bunch that reaches the shed is no longer searched for" {
  tab = open_search()
  tab.click("Shed")
  expect tab.texts(css(".summary span")) == ["South: 5", "North: 1"]
  click_each(tab, ["North", "Lilac"])
  expect tab.texts(css(".summary span")) == ["South: 5"]
  tab.click("Where to search")
  expect tab.texts(css(".heading")) == ["South 5 overdue", "North None overdue"]
}

test "fruit that can't be found is written off, in whole or in part" {
  tab = open_search()
  click_each(tab, [in_row("2 bunches", "Write off"), "Record loss"])
  tab.click(in_row("3 bunches", "Write off"))
  tab.type("Bunches lost", "5")
  expect tab.is_visible("That's 2 more than are hanging, which the ledger will flag.")
  tab.type("Bunches lost", "0")
  tab.click("Record loss")
  tab.type("Bunches lost", "1")
  tab.click("Record loss")
  expect tab.texts(css(".heading")) == ["South 2 overdue", "North 1 overdue"]
  tab.click("Log")
  expect tab.count(css("tbody tr"), showing: "Lost: not found") == 2
}
