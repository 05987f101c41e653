import test_tabs { BrowserTab, css, wait }
import ../rules/helpers { aged, farm_with, line_for, north, south }
import ./pages { click_each, fates, open_farm, open_leftovers }
import ../rules/farm

with test_tabs

fn open_ledger() -> BrowserTab {
  var saved = farm_with([(aged(north, 10), 100), (aged(south, 10), 20), (aged(north, 12), 30)])
  saved.journal.add(line_for(aged(north, 10), :passed), 40)
  saved.journal.add(line_for(aged(north, 10), :rejected(:thin)), 2)
  saved.journal.add(line_for(aged(north, 12), :lost(:wind)), 7)
  saved.journal.add(line_for(aged(south, 10), :passed), 23)
  open_farm(saved, address: "/ledger")
}

fn lines(tab: BrowserTab) -> List<Text> { tab.texts(css("tbody tr")) }

fn totals(tab: BrowserTab) -> List<Text> { tab.texts(css(".equation dd")) }

test "every row balances, and one field's excess doesn't hide another's fruit" {
  tab = open_ledger()
  expect lines(tab) == [
    "South Silver wk 52 10 weeks 20 23 0 0 Excess of 3",
    "North Lilac wk 50 12 weeks 30 0 7 23 Overdue",
    "North Silver wk 52 10 weeks 100 42 0 58 Export age",
  ]
  expect totals(tab) == ["150", "65", "7", "81", "3"]
}

test "correcting the tagging clears an excess" {
  tab = open_ledger()
  click_each(tab, ["Change South, week 52", "Correct the tagging"])
  expect tab.value("North") == "100" and tab.value("South") == "20"
  tab.type("South", "23")
  tab.press("enter")
  expect lines(tab).last() == "South Silver wk 52 10 weeks 23 23 0 0 Finished"
  expect totals(tab) == ["153", "65", "7", "81"]
}

test "a loss comes off what's hanging" {
  tab = open_ledger()
  click_each(tab, ["Change North, week 52", "Report a loss"])
  tab.type("Bunches lost", "8")
  tab.click("Record loss")
  expect lines(tab).last() == "North Silver wk 52 10 weeks 100 42 8 50 Export age"
  tab.click("Log")
  expect tab.count(css("tbody tr"), showing: "Lost: wind") == 2
}

test "a loss of more than is hanging is recorded in full, and flagged" {
  tab = open_ledger()
  click_each(tab, ["Change North, week 50", "Report a loss"])
  tab.type("Bunches lost", "25")
  tab.click("Record loss")
  expect lines(tab).first() == "North Lilac wk 50 12 weeks 30 0 32 0 Excess of 2"
  expect totals(tab) == ["150", "65", "32", "58", "5"]
}

test "a row's bar is drawn to scale" {
  tab = open_ledger()
  click_each(tab, ["Change North, week 52", "Report a loss"])
  tab.type("Bunches lost", "8")
  tab.click("Record loss")
  widths = tab.bounding_boxes(css(".shares i")).map(box => box.width)
  last_row = widths[widths.size - 3..]
  expect last_row.map(width => (100.0 * width / last_row.sum()).round()) == [42.0, 8.0, 50.0]
}

test "several weeks are tagged at one sitting" {
  tab = open_farm(farm_with([]), address: "/ledger")
  expect tab.is_visible("Nothing has been tagged yet.")
  tab.click("Record tagging")
  tab.type("North", "50")
  tab.type("Week", "Orange, week 51, from Dec 14, 2026")
  expect tab.value("North") == ""
  tab.type("South", "60")
  tab.click("Save")
  expect lines(tab) == [
    "South Orange wk 51 11 weeks 60 0 0 60 Cut by Sunday",
    "North Lilac wk 9 0 weeks 50 0 0 50 Growing",
  ]
}

test "a sheet with a bad number isn't saved, and Cancel drops it all" {
  tab = open_ledger()
  tab.click("Record tagging")
  tab.type("North", "50")
  tab.type("South", each("-1", "many", "100000"))
  click_each(tab, ["Save", "Cancel"])
  expect totals(tab)[0] == "150"
}

test "the totals cover every page of the table" {
  tab = open_farm(
    farm_with(List.filled_by(60, age => (aged(north, age), farm.Bunches(2)))),
    address: "/ledger",
  )
  expect lines(tab).size < 60 and totals(tab) == ["120", "0", "0", "120"]
}

test "the totals follow a search" {
  tab = open_ledger()
  tab.type(css("input[type=search]"), "north")
  wait(1s)
  expect totals(tab) == ["130", "42", "7", "81"]
}

test "a figure that's cleared is no longer tagged" {
  tab = open_ledger()
  click_each(tab, ["Change North, week 50", "Correct the tagging"])
  tab.type("North", "")
  tab.click("Save")
  expect lines(tab).first() == "North Lilac wk 50 12 weeks 0 0 7 0 Excess of 7"
}

test "closed rows come last, with their unfound fruit lost and any excess flagged" {
  tab = open_leftovers(address: "/ledger")
  expect lines(tab) == [
    "Norte Orange wk 51 11 weeks 100 0 0 100 Cut by Sunday",
    "Sur Lilac wk 50 12 weeks 60 62 0 0 Closed Excess of 2",
    "Norte Orange wk 39 23 weeks 100 97 3 0 Closed, 3 unfound",
    "Sur Orange wk 39 23 weeks 50 50 0 0 Closed",
    "Norte Lilac wk 50 12 weeks 100 90 10 0 Closed, 6 unfound",
    "Loma Lilac wk 50 12 weeks 30 29 1 0 Closed, 1 unfound",
  ]
  expect totals(tab) == ["440", "328", "14", "100", "2"]
}

test "a search finds the closed rows, excess and all" {
  tab = open_leftovers(address: "/ledger")
  tab.type(css("input[type=search]"), "closed")
  wait(1s)
  expect totals(tab) == ["340", "328", "14", "0", "2"]
}

test "a bunch of a closed ribbon uses up the unfound before it's an excess" {
  tab = open_leftovers()
  click_each(tab, ["Loma", "Lilac"])
  expect fates(tab) == "0 0 1 0" and tab.count(css(".verdict .badge")) == 0
  tab.click("Ledger")
  expect lines(tab).has("Loma Lilac wk 50 12 weeks 30 30 0 0 Closed")
  click_each(tab, ["Shed", "Lilac"])
  expect tab.texts(css(".verdict .badge")) == ["1 more than tagged"]
  click_each(tab, ["Undo", "Undo", "Ledger"])
  expect lines(tab).has("Loma Lilac wk 50 12 weeks 30 29 1 0 Closed, 1 unfound")
}

test "the loss dialog says that its week is closed, and warns only beyond the unfound" {
  tab = open_leftovers(address: "/ledger")
  click_each(tab, ["Change Norte, week 50", "Report a loss"])
  expect tab.has_text(css("dialog"), "Norte has 6 bunches unfound.")
  expect tab.has_text(css("dialog .closed"), "Week 50 was closed on Mar 1, 2027")
  tab.type("Bunches lost", "7")
  expect tab.texts(css("dialog .warning"))
    == ["That's 1 more than are unfound, which the ledger will flag."]
  tab.type("Bunches lost", "6")
  expect tab.count(css("dialog .warning")) == 0
  click_each(tab, ["Cancel", "Change Norte, week 51", "Report a loss"])
  expect tab.count(css("dialog .closed")) == 0
}

test "the tagging sheet says when the week that it shows is closed" {
  tab = open_leftovers(address: "/ledger")
  tab.click("Record tagging")
  expect tab.count(css("dialog .closed")) == 0
  tab.type("Week", "Orange, week 39, from Sep 21, 2026")
  expect tab.has_text(css("dialog .closed"), "Week 39 was closed on Mar 1, 2027")
}

test "a closed ribbon stays closed when it's of export age again, and its bunches count" {
  tab = open_leftovers(address: "/farm")
  tab.click("Change ages")
  tab.type("Oldest for export", "12")
  click_each(tab, ["Save", "Shed", "Set order"])
  tab.type("Boxes ordered", "600")
  tab.click("Save")
  expect tab.texts(css(".plan li")) == ["Orange wk 51 Norte 100"]
  click_each(tab, ["Norte", "Lilac"])
  expect fates(tab) == "1 0 0 0"
  tab.click("Ledger")
  expect lines(tab).has("Norte Lilac wk 50 12 weeks 100 91 9 0 Closed, 5 unfound")
}
