// The example in README.md, step by step.
import test_tabs { BrowserTab, css, open_tab }
import time { Date }
import ./rules/helpers { date, today }
import ./state/calendar { Calendar }
import ./views/pages {
  FakeCalendar, answer_with, chosen_field, click_each, fates, on_ribbons, verdict, week_aged,
}

with test_tabs, Calendar = FakeCalendar { day: today }

fn tap_age(tab: BrowserTab, age: Int) { tab.click(css(".ribbon small", text: "{age} wk")) }

fn boxes(tab: BrowserTab) -> Text { tab.texts(css(".progress"))[0] }

// These have each of the twelve colors, every day of the week, and the turn of a year of 53 weeks.
fn some_day(number: Int) -> Date {
  date("2026-12-18").plus_days(8 * number) else panic("that isn't a date")
}

test "the example runs as shown, on any date" {
  set_time_limit(120s)
  Calendar.day = some_day(each(0..15))
  tab = open_tab("/")
  expect chosen_field(tab) == "La Ceiba" and boxes(tab) == "358 of 540 boxes"
  expect fates(tab) == "287 10 1 0" and on_ribbons(tab)[0] == "53"

  tap_age(tab, 11)
  expect fates(tab) == "288 10 1 0" and on_ribbons(tab)[0] == "52"
  expect boxes(tab) == "360 of 540 boxes"

  tab.click("Scarred")
  expect fates(tab) == "287 11 1 0" and boxes(tab) == "358 of 540 boxes"

  tab.click("La Loma")
  tap_age(tab, 10)
  expect tab.texts(css(".choice b")) == ["22 weeks old", "10 weeks old"]
  expect fates(tab) == "287 11 1 0" and tab.is_visible("La Loma: 2")

  answer_with(tab, 22)
  expect fates(tab) == "287 11 2 0" and tab.is_visible("La Loma: 1")

  tab.click("La Ceiba")
  tap_age(tab, 9)
  expect fates(tab) == "288 11 2 0"

  click_each(tab, ["Found late", week_aged(21)])
  expect fates(tab) == "287 11 3 0" and verdict(tab).starts_with("Overage")

  tab.click("Undo")
  expect fates(tab) == "287 11 2 0"
}
