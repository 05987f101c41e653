import test_tabs { BrowserTab, css, wait }
import ../rules/closing
import ../rules/farm { Bunches }
import ../rules/helpers { aged, farm_with, leftover_farm, north, now, today }
import ../rules/weeks { Week }
import ./pages { open_farm, open_leftovers }

with test_tabs

// Each has the recovery, and then tagged, harvested, reported lost, unfound and excess.
fn report(tab: BrowserTab) -> List<Text> { tab.texts(css(".report tbody tr")) }

test "the report starts on the latest ribbons, with the worst field first" {
  tab = open_leftovers(address: "/recovery")
  expect tab.value("Report on") == "latest-4"
  expect tab.texts(css(".coverage"))
    == ["This covers 2 ribbons, tagged in the weeks of Sep 21, 2026 to Dec 7, 2026."]
  expect tab.texts(css(".report th"))
    == ["Field", "Recovery", "Tagged", "Harvested", "Reported lost", "Unfound", "Excess"]
  expect report(tab) == [
    "Norte 93.5% 200 187 4 9 0",
    "Loma 96.6% 30 29 0 1 0",
    "Sur 100.0% 110 112 0 0 2",
    "Whole farm 95.8% 340 328 4 10 2",
  ]
}

test "the report covers any one closed ribbon" {
  tab = open_leftovers(address: "/recovery")
  tab.type("Report on", "Lilac, week 50, from Dec 7, 2026")
  expect report(tab) == [
    "Norte 90.0% 100 90 4 6 0",
    "Loma 96.6% 30 29 0 1 0",
    "Sur 100.0% 60 62 0 0 2",
    "Whole farm 94.2% 190 181 4 7 2",
  ]

  tab.type("Report on", "Orange, week 39, from Sep 21, 2026")
  expect report(tab) == [
    "Norte 97.0% 100 97 0 3 0",
    "Sur 100.0% 50 50 0 0 0",
    "Loma – 0 0 0 0 0",
    "Whole farm 98.0% 150 147 0 3 0",
  ]
}

test "the report covers the latest 4, 13 or 52 closed ribbons, and lists every field" {
  // Each week has as many bunches as its age, and the youngest is left open.
  var saved = farm_with(List.filled_by(60, i => (aged(north, 12 + i), Bunches(12 + i))))
  _ = closing.close(edit saved, List.filled_by(59, i => Week(now - 13 - i)), today)
  for number in 3..=30 { saved.add_field("Field {number}") }
  tab = open_farm(saved, address: "/recovery")
  expect report(tab).size == 31 and report(tab).last() == "Whole farm 0.0% 58 0 0 58 0"
  tab.type("Report on", "Latest 13 closed ribbons")
  expect report(tab).last() == "Whole farm 0.0% 247 0 0 247 0"
  tab.type("Report on", "Latest 52 closed ribbons")
  expect report(tab).last() == "Whole farm 0.0% 2,002 0 0 2,002 0"
}

test "with nothing closed, there's no report" {
  tab = open_leftovers(address: "/recovery", closed: [])
  expect tab.is_visible("No ribbon is closed yet, so there's nothing to report.")
  expect report(tab) == []
}

test "a long report has a link down to the ribbons" {
  var saved = leftover_farm(closed: [23])
  for number in 4..=20 { saved.add_field("Field {number}") }
  tab = open_farm(saved, address: "/recovery")
  tab.resize(390, 800)
  expect tab.bounding_box(css(".closings h2")).y > 800.0
  tab.click("Close or reopen")
  wait(1s)
  expect 50.0 < tab.bounding_box(css(".closings h2")).y < 700.0
}

test "a printout has the report and what it covers, and no controls" {
  tab = open_leftovers(address: "/recovery")
  tab.resize(700, 1000)
  expect tab.is_visible("Print") and tab.is_visible(css(".report select"))
  tab.set_printing(true)
  expect tab.texts(css("a, button, select")) == [] and tab.is_visible(css(".coverage"))
  expect report(tab).size == 4 and not tab.overflows_horizontally(css("html"))
}
