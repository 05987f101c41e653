import test_tabs { css, in_row, wait }
import ../rules/helpers { aged, farm_with, north }
import ./pages { click_each, open_farm, open_leftovers }

with test_tabs

test "the log lists each day's taps, newest day first" {
  tab = open_farm(farm_with([(aged(north, 10), 30)]), address: "/log")
  expect tab.is_visible("Nothing has been harvested or lost yet.")
  click_each(tab, ["Shed", "North", "Silver", "Silver"])
  wait(24h)
  click_each(tab, ["South", "Orange", "Scarred", "Log"])
  expect tab.texts(css("tbody tr")) == [
    "Mar 2, 2027 South Orange wk 51 11 weeks Rejected: scarred 1 Take back",
    "Mar 1, 2027 North Silver wk 52 10 weeks Harvested 2 Take back",
  ]
  expect tab.texts(css("hgroup b")) == ["3 bunches"]
}

test "bunches that are taken back hang again, but no more than were counted" {
  tab = open_farm(farm_with([(aged(north, 10), 30)]))
  click_each(tab, ["North", "Silver", "Silver", "Silver", "Log", in_row("Harvested", "Take back")])
  tab.type("Bunches to take back", each("4", "0"))
  tab.click("Save")
  expect tab.is_visible("Give a number from 1 to 3.")
  tab.type("Bunches to take back", "2")
  click_each(tab, ["Save", "Ledger"])
  expect tab.texts(css(".equation dd")) == ["30", "1", "0", "29"]
}

test "unfound bunches stay under the day of closing, follow later changes and have no Take back" {
  tab = open_leftovers()
  wait(24h)
  click_each(tab, ["Norte", "Lilac", "Log"])
  expect tab.texts(css("tbody tr"))[..5] == [
    "Mar 2, 2027 Norte Lilac wk 50 12 weeks Harvested 1 Take back",
    "Mar 1, 2027 Loma Lilac wk 50 12 weeks Unfound 1",
    "Mar 1, 2027 Norte Orange wk 39 23 weeks Unfound 3",
    "Mar 1, 2027 Norte Lilac wk 50 12 weeks Unfound 5",
    "Feb 22, 2027 Loma Lilac wk 50 11 weeks Harvested 29 Take back",
  ]
  expect tab.texts(css("hgroup b")) == ["342 bunches"]
}
