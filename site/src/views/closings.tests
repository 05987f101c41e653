import json
import test_tabs { BrowserTab, css, in_row, open_tab, role }
import ../rules/ages { Ages }
import ../rules/backup
import ../rules/helpers { aged, leftover_farm, loma, north, now, today }
import ./pages {
  click_each, fates, open_farm, open_leftovers, open_text, restore_elsewhere, store_farm,
  stored_farm,
}

with test_tabs

fn ribbons(tab: BrowserTab) -> List<Text> { tab.texts(css(".closings tbody tr")) }

fn closed_ages(tab: BrowserTab) -> List<Int> {
  stored_farm(tab).closings.keys().map(week => now - week).sorted()
}

fn ledger_has(tab: BrowserTab, line: Str) -> Bool {
  tab.click(role(:link, "Ledger"))
  tab.texts(css("tbody tr")).has(line)
}

test "closing asks first, and then nothing is overdue and the color no longer asks" {
  tab = open_leftovers(address: "/recovery", closed: [])
  expect ribbons(tab) == [
    "Lilac wk 50 Dec 7, 2026 12 weeks 7 0 Open Close Close with all older",
    "Orange wk 39 Sep 21, 2026 23 weeks 3 0 Open Close",
  ]

  tab.click("Close with all older: week 50")
  expect tab.texts(css(".covers"))
    == ["This covers 2 ribbons in every field, with 10 bunches hanging."]
  tab.click("Cancel")
  expect stored_farm(tab) == leftover_farm()
  click_each(tab, ["Close with all older: week 50", "Close 2 ribbons"])
  expect stored_farm(tab) == leftover_farm(closed: [23, 12])
  expect ribbons(tab) == [
    "Lilac wk 50 Dec 7, 2026 12 weeks 0 7 Closed Reopen",
    "Orange wk 39 Sep 21, 2026 23 weeks 0 3 Closed Reopen",
  ]

  click_each(tab, ["Shed", "Norte", "Orange"])
  expect tab.texts(css(".summary span")) == ["No field has any."]
  expect fates(tab) == "1 0 0 0"
}

test "the unfound follow a loss, new tagging and a take-back, and hang again once reopened" {
  tab = open_leftovers(address: "/ledger")
  click_each(tab, ["Change Norte, week 50", "Report a loss"])
  tab.type("Bunches lost", "2")
  tab.type("Cause", "Theft")
  expect tab.count(css("dialog .warning")) == 0
  tab.click("Record loss")
  expect ledger_has(tab, "Norte Lilac wk 50 12 weeks 100 90 10 0 Closed, 4 unfound")
  click_each(tab, ["Change Norte, week 50", "Correct the tagging"])
  tab.type("Norte", "105")
  tab.click("Save")
  expect ledger_has(tab, "Norte Lilac wk 50 12 weeks 105 90 15 0 Closed, 9 unfound")
  click_each(tab, ["Log", in_row("90", "Take back"), "Save"])
  expect tab.texts(css("tbody tr")).has("Mar 1, 2027 Norte Lilac wk 50 12 weeks Unfound 10")
  tab.click("Recovery")
  tab.type("Report on", "Lilac, week 50, from Dec 7, 2026")
  tab.click("Reopen week 50")
  expect tab.texts(css(".covered .tag")) == ["Orange wk 39"]
  expect ledger_has(tab, "Norte Lilac wk 50 12 weeks 105 89 6 10 Overdue")
  tab.click(role(:link, "Search"))
  expect tab.has_text(css("hgroup"), "11 bunches overdue")
}

test "a bunch that another tab counts while it asks isn't unfound, here or in a backup" {
  var tab = open_leftovers(address: "/recovery", closed: [])
  tab.click("Close week 50")
  expect tab.texts(css(".covers b")) == ["7 bunches"]
  click_each(open_tab("/"), ["Loma", "Lilac"])
  expect tab.texts(css(".covers b")) == ["6 bunches"]
  tab.click("Close 1 ribbon")
  match each("as it is", "reloaded", "restored") {
    "reloaded" => tab.reload()
    "restored" => {
      tab = restore_elsewhere(backup.write(stored_farm(tab)))
      tab.click("Recovery")
    }
    else => {}
  }

  expect tab.texts(css(".report tbody tr"))[..3]
    == ["Norte 90.0% 100 90 4 6 0", "Sur 100.0% 60 62 0 0 2", "Loma 100.0% 30 30 0 0 0"]
  click_each(tab, ["Shed", "Norte", "Orange"])
  expect tab.texts(css(".choice b")) == ["23 weeks old", "11 weeks old"]
}

test "no ribbon is closed that wasn't asked about, or that's no longer overage" {
  tab = open_leftovers(address: "/recovery", closed: [])
  tab.click("Close with all older: week 50")
  var changed = leftover_farm()
  changed.set_tagged(aged(north, 30), 5)
  changed.ages = Ages { last: 12 }
  is_heard = each(true, false)
  store_farm(tab, changed, is_heard: is_heard)
  tab.click(if is_heard { "Close 1 ribbon" } else { "Close 2 ribbons" })
  expect closed_ages(tab) == [23]
  expect tab.is_visible("The records have just changed, so not everything was closed.") != is_heard
}

test "a change of colors closes and reopens nothing" {
  tab = open_leftovers(address: "/farm", closed: [23])
  tab.click("Change colors")
  tab.type("First week", "Every week")
  click_each(tab, ["Orange", "Save"])
  expect stored_farm(tab).schedule != leftover_farm().schedule and closed_ages(tab) == [23]
}

test "a save from before closings opens with nothing closed" {
  earlier = json.encode(leftover_farm()).replace(`,"closings":[]`, "")
  expect not earlier.contains("closings")
  tab = open_text(earlier, address: "/recovery")
  expect ribbons(tab).size == 2 and ribbons(tab).all(row => row.contains("Open Close"))
}

test "a closed ribbon whose records are all gone can still be reopened" {
  var saved = leftover_farm()
  saved.set_tagged(aged(loma, 30), 5)
  _ = closing.close(edit saved, [now - 30], today)
  saved.set_tagged(aged(loma, 30), 0)
  tab = open_farm(saved, address: "/recovery")
  expect tab.texts(css(".report tbody tr")).last() == "Whole farm – 0 0 0 0 0"
  tab.click("Reopen week 32")
  expect closed_ages(tab) == [] and ribbons(tab).size == 2
}
