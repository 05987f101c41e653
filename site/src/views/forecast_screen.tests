import test_tabs { BrowserTab, css, role, wait }
import ../rules/backup
import ../rules/farm { Bunches, Farm }
import ../rules/helpers { aged, date, farm_with, line_for, north, south, steady_farm, today }
import ../state/calendar { Calendar }
import ./pages {
  FakeCalendar, click_each, download_backup, open_farm, open_leftovers, restore_elsewhere,
  store_farm, stored_farm, wake,
}

with test_tabs

// Of the last lot's 100 bunches, 20 were cut at 9 weeks and 60 at 10, of which 8 were rejected.
fn open_forecast() -> BrowserTab {
  past = aged(north, 12)
  var saved = farm_with([(past, 100), (aged(north, 9), 200), (aged(south, 8), 100)])
  saved.journal.add(line_for(past, :passed, days_ago: 21), 20)
  saved.journal.add(line_for(past, :passed, days_ago: 14), 52)
  saved.journal.add(line_for(past, :rejected(:thin), days_ago: 14), 8)
  saved.journal.add(line_for(past, :lost(:wind)), 20)
  open_farm(saved, address: "/forecast")
}

test "the forecast follows the farm's own pattern" {
  tab = open_forecast()
  expect tab.has_text(
    css(".basis"),
    "80% was cut at export age: 25% at 9 weeks, 75% at 10 weeks, and 0% at 11 weeks.",
  )
  expect tab.texts(css("tbody tr"))[..4] == [
    "Rest of this week 40 43 40 0",
    "Mar 8 140 151 120 20",
    "Mar 15 60 64 0 60",
    "Mar 22 0 0 0 0",
  ]
  expect tab.texts(css(".chart li"))[..3]
    == ["40 Pink 40 Rest of this week", "140 Teal 20 Pink 120 Mar 8", "60 Teal 60 Mar 15"]
}

test "the chart is drawn to scale" {
  heights = open_forecast().bounding_boxes(css(".band")).map(box => box.height)
  expect heights.map(height => (40.0 * height / heights[0]).round()) == [40.0, 20.0, 120.0, 60.0]
}

test "a bunch that's cut comes off the rest of this week" {
  tab = open_forecast()
  click_each(tab, ["Shed", "North", "Pink", "Forecast"])
  expect tab.texts(css(".chart b"))[..3] == ["39", "140", "60"]
}

test "a new farm is told what's supposed, or that nothing is due" {
  tab = open_farm(farm_with([(aged(north, 9), 30)]), address: "/forecast")
  expect tab.texts(css(".chart b"))[..4] == ["10", "10", "10", "0"]
  expect tab.has_text(css(".basis"), "an even cut")
  expect open_farm(farm_with([]), address: "/forecast")
    .is_visible("No tagged fruit is due in the next 10 weeks.")
}

test "the keyboard can read a band that's too thin for its label" {
  tab = open_farm(farm_with([(aged(north, 9), 300), (aged(south, 11), 2)]), address: "/forecast")
  tab.press_in(role(:link, "Farm"), "tab")
  tab.press("tab")
  wait(1s)
  expect tab.texts(role(:tooltip)) == ["Orange: 2 bunches"]
}

test "a restored backup with billions of bunches has a forecast" {
  var saved = farm_with([])
  for age in [12, 11] {
    saved.journal.add(line_for(aged(north, age), :tagged, days_ago: 7 * age), 4_000_000_000)
  }

  saved.journal.add(line_for(aged(north, 12), :passed, days_ago: 7), 4_000_000_000)
  tab = restore_elsewhere(backup.write(saved))
  tab.click("Forecast")
  expect tab.texts(css("tbody tr")).first()
    == "Rest of this week 4,000,000,000 4,800,000,000 4,000,000,000 0"
}

test "unfound fruit lowers the forecast" {
  expect open_leftovers(address: "/forecast", closed: []).texts(css(".chart b")).first() == "97"
  expect open_leftovers(address: "/forecast").texts(css(".chart b")).first() == "94"
}

test "a band's label is whole, with its comma, or doesn't show" {
  set_time_limit(120s)
  sizes: List<Bunches> = [3936, 3300, 2700, 6000, 900, 1500, 2100, 3000, 4500, 3600]
  saved = farm_with(List.filled_by(sizes.size, i => (aged(north, 10 - i), sizes[i])))
  tab = open_farm(saved, address: "/forecast")
  expect tab.texts(css(".band span")).has("Silver 1,312")
  tab.resize(each(360, 390, 820, 1280), 800)
  (bands, labels) = (tab.bounding_boxes(css(".band")), tab.bounding_boxes(css(".band span")))
  expect labels.size == bands.size and labels.any(label => label.width > 40.0)
  for i, label in labels { expect label.width <= max(bands[i].width, 1.0) }
}

fn change_ages(tab: BrowserTab, youngest: Int, oldest: Int, ruled_out_under: Int = 0) {
  click_each(tab, ["Farm", "Change ages"])
  tab.type("Youngest for export", "{youngest}")
  tab.type("Oldest for export", "{oldest}")
  tab.type("Rule out fruit under", "{ruled_out_under}")
  click_each(tab, ["Save", "Forecast"])
}

fn ten_weeks(tab: BrowserTab) -> Text { tab.texts(css(".chart b")).join(" ") }

const since_the_change = "The export ages were changed, and no recent ribbon has run its course "
  + "under the new ones. So this supposes an even cut at each export age, and no more losses."

test "saving the same export ages, or ruling out young fruit, leaves the forecast alone" {
  tab = open_farm(steady_farm(), address: "/forecast")
  expect ten_weeks(tab) == "197 199 199 199 199 199 199 199 199 199"
  for ruled_out_under in [0, 4] {
    change_ages(tab, 9, 11, ruled_out_under: ruled_out_under)
    expect ten_weeks(tab) == "197 199 199 199 199 199 199 199 199 199"
    expect tab.has_text(css(".basis"), "in the last 8 ribbons")
  }
}

test "raising the export ages keeps the hanging fruit, after a reload and in a backup" {
  tab = open_farm(steady_farm(), address: "/forecast")
  change_ages(tab, 12, 14)
  expect ten_weeks(tab) == "0 0 26 193 200 200 200 200 200 200"
  tab.reload()
  for shown in [tab, restore_elsewhere(download_backup(tab))] {
    shown.click("Forecast")
    expect ten_weeks(shown) == "0 0 26 193 200 200 200 200 200 200"
    expect shown.texts(css(".basis")) == [since_the_change]
  }
}

test "lowering the export ages keeps the hanging fruit" {
  tab = open_farm(steady_farm(), address: "/forecast")
  change_ages(tab, 8, 10)
  expect ten_weeks(tab) == "359 200 200 200 200 200 200 200 200 134"
}

test "the forecast learns again from the first ribbon that was too young for both sets of ages"
    with Calendar = FakeCalendar { day: today } {
  tab = open_farm(steady_farm(), address: "/forecast")
  change_ages(tab, 10, 12)
  var later = stored_farm(tab)
  teal = aged(north, 8)
  later.journal.add(line_for(teal, :passed, days_ago: -14), 150)
  later.journal.add(line_for(teal, :lost(:wind), days_ago: -14), 50)
  store_farm(tab, later)
  Calendar.day = date("2027-03-29")
  wake(tab)
  expect tab.texts(css(".basis")) == [since_the_change] and ten_weeks(tab).starts_with("199 ")
  Calendar.day = date("2027-04-05")
  wake(tab)
  expect tab.has_text(
    css(".basis"),
    "in the last ribbon, 75% was cut at export age: 100% at 10 weeks, 0% at 11 weeks, and 0% at 12",
  )
  expect ten_weeks(tab) == "450 150 150 150 150 150 0 0 0 0"
}

test "the dialog for the ages says what a change does to the forecast" {
  tab = open_farm(steady_farm(), address: "/forecast")
  click_each(tab, ["Farm", "Change ages"])
  expect tab.has_text(css("dialog"), "the forecast supposes an even cut")
}

test "a new farm's leftovers can lower its forecast" with Calendar = FakeCalendar { day: today } {
  var saved = Farm.empty()
  saved.add_field("Norte")
  for age in 0..=8 { saved.set_tagged(aged(north, age), 200) }
  for (age, bunches) in [(9, 160), (10, 60), (11, 5), (12, 5), (13, 5), (14, 5)] {
    saved.set_tagged(aged(north, age), bunches)
  }

  tab = open_farm(saved)
  tab.click("Norte")
  for _ in 0..5 { tab.click("Orange") }
  click_each(tab, ["Recovery", "Close with all older: week 50", "Close 3 ribbons", "Forecast"])
  expect ten_weeks(tab) == "93 139 187 200 200 200 200 200 200 200"
  Calendar.day = date("2027-03-08")
  wake(tab)
  expect ten_weeks(tab) == "15 40 50 50 50 50 50 50 50 50"
  expect tab.has_text(css(".basis"), "25% was cut at export age")
}
