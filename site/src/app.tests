import test_tabs { css, open_blank_tab, open_tab, role, wait }
import ./rules/backup
import ./rules/closing
import ./rules/farm { Farm, Order }
import ./rules/helpers { aged, cycle_from, farm_with, line_for, north, now, south, today }
import ./rules/journal { Event, Line, Lot }
import ./rules/ribbons { Cycle }
import ./rules/shed
import ./rules/weeks { Week, monday_of }
import ./views/pages { Screen, fates, open_farm, restore_elsewhere }

with test_tabs

test "every screen fits a phone and a tablet" {
  set_time_limit(120s)
  tab = open_tab("/")
  tab.resize(each(360, 770, 820), 800)
  for screen in Screen.all {
    tab.click(role(:link, screen.link))
    expect not tab.overflows_horizontally(css("html"))
  }
}

test "a phone shows the fields and the last reason without scrolling" {
  tab = open_tab("/")
  tab.resize(390, 800)
  reason = tab.bounding_box("Ripening")
  expect reason.y + reason.height <= tab.bounding_box(css("nav")).y
}

// Twenty fields. Silver is 10 weeks old and hanging, Orange is 11 and wasn't tagged, and each has
// unfound fruit from the turn before.
fn large_farm(name: Str, colors: Int) -> Farm {
  var made = Farm.empty()
  for number in 1..=20 { made.add_field("{name} {number}") }
  made.change_colors(none, cycle_from(now - 12, Cycle.usual().from(now - 12)[..colors]))
  for field in copy made.fields {
    for age in [10, 10 + colors, 11 + colors] { made.set_tagged(aged(field.id, age), 200) }
  }

  _ = closing.close(edit made, [now - 10 - colors, now - 11 - colors], today)
  made
}

test "with 20 fields, a phone shows the chosen one, the ribbons and the last bunch's buttons" {
  set_time_limit(120s)
  (name, colors, is_sample) =
    each(("Lote", 8, false), ("Hacienda La Esperanza", 8, false), ("Las Palmas", 12, true))
  tab = open_farm(Farm { ..large_farm(name, colors), is_sample })
  tab.resize(390, 800)
  tab.click("{name} 20")
  reasons = tab.bounding_box(css(".defects"))
  tab.click("Silver")
  expect tab.is_visible("Found late") and tab.bounding_box(css(".defects")) == reasons

  // An excess can give the last bunch another line.
  tab.click("Orange")
  if each(true, false) { tab.reload() }

  // The page hasn't scrolled, and everything lies between its bars.
  (fields, chosen) = (tab.bounding_box(css(".fields")), tab.bounding_box("{name} 20"))
  expect fields.y > 52.0
    and fields.y <= chosen.y
    and chosen.y + chosen.height <= fields.y + fields.height + 1.0
  boxes = tab.bounding_boxes(css(".ribbon, .defects button, .latest > button"))
  floor = tab.bounding_box(css("nav")).y
  expect boxes.size == colors + 9
  expect boxes.all(box => box.y > chosen.y and box.y + box.height <= floor and box.height >= 44.0)
  expect boxes.all(box => box.width >= 44.0 and box.x + box.width <= 390.0)

  // Short names all show at once.
  if name == "Lote" { expect tab.bounding_box("Lote 1").y >= fields.y }
}

test "with 20 fields and 30 bunches, a phone shows Wrong field's buttons and how far back it goes" {
  set_time_limit(120s)
  var saved = large_farm("Hacienda La Esperanza", 8)
  for _ in 0..30 { shed.count_bunch(edit saved, aged(north, 10), today) }
  tab = open_farm(saved)
  tab.resize(390, 800)
  tab.click("Wrong field")
  tab.type("How many to move", "30")
  wait(1s)
  (list, oldest) = (tab.bounding_box(css(".run")), tab.bounding_box(css(".run li:last-child")))
  expect list.y <= oldest.y and oldest.y + oldest.height <= list.y + list.height
  (frame, button) = (tab.bounding_box(css("dialog")), tab.bounding_box("Move"))
  expect button.y + button.height <= frame.y + frame.height <= 800.0
}

test "every tooltip is on something that the keyboard can reach" {
  tab = open_tab(Screen.all[each(0..Screen.all.size)].address)
  expect tab.count(css(`[data-tip]:not(button, a[href], input, select, [tabindex="0"])`)) == 0
}

test "a wrong address leads back to the shed" {
  tab = open_tab("/nowhere")
  tab.click("Go to the shed")
  expect tab.is_visible("Today's order")
}

test "nothing breaks under random use" {
  set_time_limit(120s)
  open_tab(each("/", "/ledger", "/farm")).run_random_steps(40)
}

test "the day ends at midnight in Ecuador, and not in UTC" {
  tab = open_blank_tab()
  tab.set_time_zone("America/Guayaquil")
  tab.visit("/")
  tab.click("Orange")
  wait(19h)
  expect tab.is_visible("Change order")
  wait(1h)
  expect tab.is_visible("Set order")
}

test "every screen shows a backup that has the largest counts, and the farthest weeks" {
  set_time_limit(120s)
  var saved = farm_with([])
  saved.order = Order { day: today, boxes: 99_999 }
  saved.ratio = 5.00
  weeks: List<Week> = [-102_790, now - 13, now - 12, now - 11, now - 10, now - 9, 418_985]
  for week in weeks {
    saved.change_colors(week, cycle_from(week, [:red, :blue, :white, :green]))
    if week < now - 11 { saved.closings[week] = today }
    for field in [north, south] {
      saved.journal.add(
        Line { day: monday_of(week), lot: Lot { field, week }, event: :tagged },
        u32.max_value(),
      )
    }

    for event in [Event.passed, :rejected(:thin), :lost(:wind)] {
      for days_ago in [0, 7, 14] {
        saved.journal.add(
          line_for(Lot { field: north, week }, event, days_ago: days_ago),
          u32.max_value(),
        )
      }
    }
  }

  tab = restore_elsewhere(backup.write(saved))
  for screen in Screen.all {
    tab.click(role(:link, screen.link))
    expect tab.count(css("h1")) == 1 and tab.texts(role(:alert)) == []
  }

  // That's three weeks of export age, each with a full line.
  expect fates(tab).starts_with("12,884,901,885 ")
}
