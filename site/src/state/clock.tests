// A tablet that sleeps from Sunday into Monday. The date changes, and none of its timers run.
import test_tabs { BrowserTab, css, role }
import ../rules/closing
import ../rules/helpers { aged, date, farm_with, north, now, south }
import ../views/pages {
  FakeCalendar, answer_with, click_each, fates, open_farm, store_farm, stored_farm,
}

const sunday = date("2027-02-28")
const monday = date("2027-03-01")

with test_tabs, Calendar = FakeCalendar { day: sunday }

// Lilac is 11 weeks old on Sunday, and overage on Monday. In South it could mean two weeks.
// These tests don't reload, since a page that's unloading panics when it calls the fake.
fn open_on_sunday() -> BrowserTab {
  tab = open_farm(farm_with([(aged(north, 12), 5), (aged(south, 12), 5), (aged(south, 24), 1)]))
  tab.click("North")
  tab
}

fn sleep_until_monday() { Calendar.day = monday }

test "a tap after a sleep doesn't count overage fruit for export" {
  tab = open_on_sunday()
  tab.click("Lilac")
  expect fates(tab) == "1 0 0 0"
  sleep_until_monday()
  tab.click("Lilac")
  expect fates(tab) == "0 0 1 0"
}

test "an answer after a sleep doesn't count overage fruit for export" {
  tab = open_on_sunday()
  click_each(tab, ["South", "Lilac"])
  sleep_until_monday()
  answer_with(tab, 11)
  expect fates(tab) == "0 0 1 0"
}

test "the ribbons age as soon as the page is shown again" {
  tab = open_on_sunday()
  tab.hide()
  sleep_until_monday()
  expect tab.texts(css(".export b")) == ["Lilac", "Orange", "Silver"]
  tab.show()
  expect tab.texts(css(".export b")) == ["Orange", "Silver", "Pink"]
}

// Showing a tab gives it the focus too, which a tablet that wakes needn't do.
test "the ribbons age when the page becomes visible without the focus" {
  tab = open_on_sunday()
  sleep_until_monday()
  tab.fire_event(css("html"), "visibilitychange")
  expect tab.texts(css(".export b")) == ["Orange", "Silver", "Pink"]
}

test "a stray tap after a sleep doesn't change yesterday's last bunch" {
  tab = open_on_sunday()
  tab.click("Lilac")
  sleep_until_monday()
  click_each(tab, [each("Undo", "Scarred"), "Log"])
  expect tab.texts(css("tbody tr"))
    == ["Feb 28, 2027 North Lilac wk 50 11 weeks Harvested 1 Take back"]
}

test "Found late after a sleep doesn't move yesterday's last bunch" {
  var saved = farm_with([(aged(north, 12), 5), (aged(north, 24), 1)])
  _ = closing.close(edit saved, [now - 24], sunday)
  tab = open_on_sunday()
  store_farm(tab, saved)
  click_each(tab, ["Lilac", "Found late"])
  sleep_until_monday()
  tab.click(css(".choice"))
  expect stored_farm(tab).ledger().unfound(aged(north, 24)) == 1
}

test "Wrong field after a sleep doesn't move yesterday's bunches" {
  tab = open_on_sunday()
  click_each(tab, ["Orange", "Wrong field", role(:radio, "South")])
  before = stored_farm(tab)
  sleep_until_monday()
  tab.click("Move")
  expect stored_farm(tab) == before and tab.is_disabled("Wrong field")
  expect tab.is_visible("Nothing moved, since the records or the day have just changed.")
}

test "an order that's saved after a sleep is for the new day" {
  tab = open_on_sunday()
  tab.click("Set order")
  tab.type("Boxes ordered", "10")
  sleep_until_monday()
  click_each(tab, ["Save", "Orange"])
  expect tab.texts(css(".progress")) == ["1 of 10 boxes"]
}

test "a loss that's recorded after a sleep has the new date" {
  tab = open_on_sunday()
  click_each(tab, ["Search", "Write off"])
  sleep_until_monday()
  click_each(tab, ["Record loss", "Log"])
  expect tab.texts(css("tbody tr"))
    == ["Mar 1, 2027 South Lilac wk 38 24 weeks Lost: not found 1 Take back"]
}

test "ages that are saved after a sleep exclude the ribbon that has just reached export age" {
  tab = open_on_sunday()
  click_each(tab, ["Farm", "Change ages"])
  tab.type("Oldest for export", "12")
  sleep_until_monday()
  tab.click("Save")
  expect stored_farm(tab).last_excluded == now - 9
}

test "a tap after a sleep means its color's likeliest week on the new day" {
  tab = open_on_sunday()
  expect tab.texts(css(".overage button")).first() == "Red 16 wk"
  sleep_until_monday()
  tab.click("Red")
  expect tab.is_visible("North, 5 weeks old")
}
