import test_tabs { BrowserTab, css, in_row, role, wait }
import ../rules/helpers { cycle_from, date, farm_with, norte_farm, now, shed_farm, today }
import ../rules/ribbons { Ribbon }
import ../state/calendar { Calendar }
import ./pages {
  FakeCalendar, answer_with, click_each, download_backup, fates, open_farm, restore_elsewhere,
  store_farm, stored_farm, wake,
}

with test_tabs

fn open_colors() -> BrowserTab {
  tab = open_farm(norte_farm(), address: "/farm")
  tab.click("Change colors")
  tab
}

test "dropping a color leaves overage fruit overage" {
  tab = open_colors()
  click_each(tab, [role(:checkbox, "Green"), "Save", "Shed", "Norte", "Lilac"])
  expect fates(tab) == "0 0 1 0"
}

fn buttons(tab: BrowserTab) -> List<Text> { tab.texts(css(".ribbon")) }

fn drop_green() -> BrowserTab {
  tab = open_colors()
  click_each(tab, [role(:checkbox, "Green"), "Save", "Shed"])
  tab
}

test "a dropped color's weeks keep their buttons, after a reload and in a backup" {
  tab = drop_green()
  tab.reload()
  for shed in [tab, restore_elsewhere(download_backup(tab))] {
    shed.click("Shed")
    expect buttons(shed) == [
      "Brown 16 wk", "Yellow 15 wk", "Black 14 wk", "Green 13 wk", "Lilac 12 wk", "Orange 11 wk",
      "Silver 10 wk", "Pink 9 wk", "Teal 8 wk", "White 7 wk", "Blue 6 wk", "Red 5 wk",
    ]

    click_each(shed, ["Norte", "Lilac"])
    expect fates(shed) == "0 0 1 0"
    shed.click("Ledger")
    expect shed.texts(css("tbody .tag")) == ["Lilac wk 50", "Orange wk 51", "Green wk 8"]
  }
}

test "a dropped color keeps its button while its fruit hangs"
    with Calendar = FakeCalendar { day: today } {
  tab = drop_green()
  Calendar.day = date("2027-08-30")
  wake(tab)
  expect buttons(tab).first() == "Green 27 wk"
  click_each(tab, ["Search", in_row("27 weeks old", "Write off")])
  expect tab.has_text(css("dialog"), "Norte has 40 bunches hanging.")
  click_each(tab, ["Record loss", "Shed"])
  expect buttons(tab).size == 11 and not tab.is_visible("Green")
}

test "a dropped color with no fruit keeps its button for 26 weeks"
    with Calendar = FakeCalendar { day: today } {
  tab = drop_green()
  Calendar.day = date("2027-08-23")
  wake(tab)
  click_each(tab, ["Search", in_row("26 weeks old", "Write off"), "Record loss", "Shed"])
  expect buttons(tab).first() == "Green 26 wk"
  Calendar.day = date("2027-08-30")
  wake(tab)
  expect buttons(tab).size == 11 and not tab.is_visible("Green")
}

// Sets the whole list, since a color that's ticked goes last.
fn list_colors(tab: BrowserTab, colors: [Str]) {
  for color in tab.texts(css(".swatch b")) { tab.click(role(:checkbox, color)) }
  for color in colors { tab.click(role(:checkbox, color)) }
}

test "a color that two weeks running have is asked about"
    with Calendar = FakeCalendar { day: today } {
  tab = open_colors()
  list_colors(tab, [
    "Green", "Lilac", "Orange", "Silver", "Pink", "Teal", "White", "Blue", "Red", "Brown", "Yellow",
    "Black",
  ])
  click_each(tab, ["Save", "Ledger", "Record tagging"])
  tab.type("Norte", "40")
  click_each(tab, ["Save", "Shed"])
  Calendar.day = date("2027-05-17")
  wake(tab)
  click_each(tab, ["Norte", "Green"])
  expect tab.texts(css(".choice .tag, .choice b"))
    == ["Green wk 8", "12 weeks old", "Green wk 9", "11 weeks old"]
  answer_with(tab, 12)
  expect fates(tab) == "0 0 1 0"
}

const next_week = "Next week, from Mar 8, 2027"

test "a change is for this week on, unless nothing is tagged" {
  expect open_colors().value("First week") == "{now}"
  tab = open_farm(farm_with([]), address: "/farm")
  tab.click("Change colors")
  expect tab.value("First week") == ""
  weeks = tab.texts(css("option"))
  expect weeks[..3] == ["Every week", next_week, "This week, from Mar 1, 2027"]
  expect weeks.size == 29 and weeks.last() == "Week 36, from Aug 31, 2026"
}

test "the list begins with its first week's color, whenever that week is chosen" {
  tab = open_colors()
  is_week_first = each(true, false)
  if is_week_first { tab.type("First week", next_week) }
  tab.click(role(:checkbox, "Silver"))
  tab.type("First week", next_week)
  expect tab.texts(css(".swatch"))[..2] == ["Orange wk 10", "Pink wk 11"]
  expect tab.texts(css(".swatch")).last() == "Lilac wk 20"
}

test "an order that was set by hand outlasts choosing a week" {
  tab = open_colors()
  list_colors(tab, ["Red", "Blue", "White", "Green"])
  tab.type("First week", next_week)
  expect tab.texts(css(".swatch")) == ["Red wk 10", "Blue wk 11", "White wk 12", "Green wk 13"]
}

test "the dialog says how many hanging bunches would change color, if any" {
  tab = open_colors()
  warning = css("dialog .warning")
  tab.click(role(:checkbox, "Green"))
  expect tab.texts(warning) == []
  tab.type("First week", "Every week")
  expect tab.texts(warning) == ["120 hanging bunches would change color."]
  tab.type("First week", "Week 8, from Feb 22, 2027")
  expect tab.texts(warning) == ["40 hanging bunches would change color."]
}

test "a change for every week recolors the past, and replaces other changes" {
  tab = drop_green()
  click_each(tab, ["Farm", "Change colors"])
  tab.type("First week", "Every week")
  click_each(tab, ["Save", "Ledger"])
  expect tab.texts(css("tbody tr")) == [
    "Norte Black wk 50 12 weeks 40 0 0 40 Overdue",
    "Norte Lilac wk 51 11 weeks 40 0 0 40 Cut by Sunday",
    "Norte Black wk 8 1 week 40 0 0 40 Growing",
  ]

  tab.click("Shed")
  expect buttons(tab).size == 11 and not tab.is_visible("Green")
}

test "an added color gets its button when its week begins"
    with Calendar = FakeCalendar { day: today } {
  tab = open_colors()
  tab.type("First week", "Every week")
  for color in ["Brown", "Yellow", "Black", "Green"] { tab.click(role(:checkbox, color)) }
  click_each(tab, ["Save", "Change colors"])
  tab.type("First week", next_week)
  list_colors(tab, ["Green", "Orange", "Silver", "Pink", "Teal", "White", "Blue", "Red", "Lilac"])
  click_each(tab, ["Save", "Shed", "Norte"])
  expect tab.texts(css("header .tag")) == ["Lilac wk 9"] and not tab.is_visible("Green")
  Calendar.day = date("2027-03-08")
  wake(tab)
  expect buttons(tab).has("Green 0 wk") and buttons(tab).has("Lilac 9 wk 0 hanging")
}

test "Farm shows the coming colors, and when each change begins" {
  tab = drop_green()
  tab.click("Farm")
  expect tab.texts(css(".calendar .tag"))[10..] == ["Black wk 19", "Lilac wk 20", "Orange wk 21"]
  tab.click("Change colors")
  tab.type("First week", next_week)
  list_colors(tab, ["Red", "Blue", "White", "Green"])
  tab.click("Save")
  expect tab.texts(css(".calendar .tag"))[..3] == ["Lilac wk 9", "Red wk 10", "Blue wk 11"]
  expect tab.texts(css(".changes li")) == [
    "From week 9, Mar 1, 2027: Lilac, Orange, Silver, Pink, Teal, White, Blue, Red, Brown, Yellow, Black",
    "From week 10, Mar 8, 2027: Red, Blue, White, Green",
  ]
}

fn drop_green_next_week() -> BrowserTab {
  tab = open_farm(shed_farm(), address: "/farm")
  tab.click("Change colors")
  tab.type("First week", next_week)
  click_each(tab, [role(:checkbox, "Green"), "Save", "Change colors"])
  tab
}

fn displaced(tab: BrowserTab) -> List<Text> { tab.texts(css("dialog .displaced p")) }

const week_10_removed = "The change from week 10, Mar 8, 2027, would be removed."

test "the dialog says when saving would remove a planned change, which is still allowed" {
  tab = drop_green_next_week()
  expect displaced(tab) == [week_10_removed]
  tab.type("First week", "Every week")
  expect displaced(tab) == [week_10_removed]
  tab.type("First week", next_week)
  expect displaced(tab) == []
  tab.click("Cancel")
  expect tab.texts(css(".calendar .tag")).has("Lilac wk 20")
  click_each(tab, ["Change colors", "Save"])
  expect tab.texts(css(".calendar .tag")).has("Green wk 20") and tab.count(css(".changes li")) == 0
}

test "the dialog says when saving would alter a change, or undo it in its own week" {
  tab = drop_green_next_week()
  tab.type("First week", next_week)
  tab.click(role(:checkbox, "Red"))
  expect displaced(tab) == ["The change from week 10, Mar 8, 2027, would be altered."]
  list_colors(tab, [
    "Orange", "Silver", "Pink", "Teal", "White", "Blue", "Red", "Brown", "Yellow", "Black", "Green",
    "Lilac",
  ])
  expect displaced(tab) == [week_10_removed]
}

test "a change that another tab has just saved isn't removed until the dialog has said so" {
  tab = open_colors()
  var planned = stored_farm(tab)
  planned.change_colors(now + 1, cycle_from(now + 1, [:red, :blue, :white, :green]))
  is_heard = each(true, false)
  store_farm(tab, planned, is_heard: is_heard)
  if not is_heard {
    tab.click("Save")
    expect stored_farm(tab) == planned
    expect tab.is_visible("The colors have just changed, so nothing was saved.")
  }

  expect displaced(tab) == [week_10_removed]
  tab.click("Save")
  expect stored_farm(tab).schedule.changes.is_empty()
}

test "the dialog names each change that would go, and no earlier one" {
  var saved = shed_farm()
  for (first, color) in [(now - 2, Ribbon.pink), (now, Ribbon.teal), (now + 1, Ribbon.black)] {
    saved.change_colors(first, cycle_from(first, [:red, :blue, :white, color]))
  }

  tab = open_farm(saved, address: "/farm")
  tab.click("Change colors")
  expect displaced(tab) == [week_10_removed]
  tab.type("First week", "Week 8, from Feb 22, 2027")
  expect displaced(tab)
    == ["The change from week 9, Mar 1, 2027, would be removed.", week_10_removed]
  tab.click("Save")
  expect stored_farm(tab).schedule.changes == saved.schedule.changes[..1]
}

test "the colors are put in order, and only Save keeps that" {
  (button, first_two) =
    each(("Save", "Orange wk 9, Lilac wk 10"), ("Cancel", "Lilac wk 9, Orange wk 10"))
  tab = open_colors()
  tab.press_in(css(".order li:first-child button"), "space")
  tab.press("right")
  tab.press("space")
  tab.click(button)
  expect tab.texts(css(".calendar .tag"))[..2].join(", ") == first_two
}

test "three colors are too few" {
  tab = open_colors()
  for color in tab.texts(css("fieldset label"))[3..] { tab.click(role(:checkbox, color)) }
  tab.click("Save")
  expect tab.texts(role(:alert)) == ["Use at least 4 colors."]
}

test "a calendar that's left open into a new week doesn't shift every ribbon" {
  set_time_limit(120s)
  tab = open_colors()
  wait(24h * 7)
  click_each(tab, ["Save", "Shed", "Norte", "Orange"])
  expect tab.is_visible("Norte, 12 weeks old")
}

test "colors that have been put in order outlast Escape" {
  tab = open_colors()
  tab.press_in(css(".order li:first-child button"), "space")
  for key in ["right", "space", "escape"] { tab.press(key) }
  click_each(tab, ["Keep editing", "Save"])
  expect tab.texts(css(".calendar .tag")).first() == "Orange wk 9"
}
