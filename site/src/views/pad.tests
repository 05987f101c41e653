import test_tabs { css, open_tab, wait }
import ../rules/helpers { farm_with, norte_farm, south, two_field_farm }
import ./pages {
  click_each, on_ribbons, open_farm, sample_as_loaded, store_farm, store_text, stored_text, verdict,
}

with test_tabs

test "a tap on a color takes one bunch off that field's week" {
  tab = open_farm(two_field_farm())
  expect tab.is_disabled("Silver") and tab.is_disabled("Undo") and tab.is_disabled("Scarred")
  click_each(tab, ["North", "Silver", "Silver"])
  expect verdict(tab) == "For export | Silver wk 52 | North, 10 weeks old"
  expect on_ribbons(tab) == ["2", "28", "0"]
  tab.click("South")
  expect on_ribbons(tab) == ["0", "20", "0"]
}

test "a reason rejects the last bunch, and can be changed or withdrawn" {
  tab = open_farm(two_field_farm())
  click_each(tab, ["North", "Silver", "Scarred", "Too thin"])
  expect verdict(tab).starts_with("Rejected")
  expect tab.texts(css(".defects [aria-pressed=true]")) == ["Too thin"]
  tab.click("Too thin")
  expect verdict(tab).starts_with("For export") and on_ribbons(tab) == ["2", "29", "0"]
}

test "a bunch beyond those tagged is counted, and flagged" {
  tab = open_farm(two_field_farm())
  click_each(tab, ["North", "Orange", "Orange"])
  expect verdict(tab) == "For export | Orange wk 51 | North, 11 weeks old"
  tab.click("Orange")
  expect verdict(tab) == "For export | Orange wk 51 | North, 11 weeks old | 1 more than tagged"
}

test "Undo takes bunches back one by one, even after a reload" {
  tab = open_farm(two_field_farm())
  click_each(tab, ["North", "Orange", "Silver", "Scarred"])
  tab.reload()
  tab.click("Undo")
  expect tab.is_visible("Took back one bunch: Silver, North.")
    and on_ribbons(tab) == ["1", "30", "0"]
  tab.click("Undo")
  expect on_ribbons(tab) == ["2", "30", "0"] and tab.is_disabled("Undo")
}

test "two tabs count into the same tally" {
  (first, second) = (open_farm(two_field_farm()), open_tab("/"))
  for target in ["North", "Silver", "Silver"] {
    first.click(target)
    second.click(target)
  }

  expect on_ribbons(first) == ["2", "26", "0"] and on_ribbons(second) == on_ribbons(first)
}

test "a page that's left open into a new week ages every ribbon" {
  set_time_limit(120s)
  tab = open_farm(two_field_farm())
  click_each(tab, ["North", "Orange"])
  wait(24h * 7)
  expect verdict(tab) == "Waiting for a bunch."
  tab.click("Orange")
  expect verdict(tab) == "Overage | Orange wk 51 | North, 12 weeks old"
}

test "each ribbon shows its age, under the right heading" {
  tab = open_farm(two_field_farm())
  expect tab.texts(css(".export button")) == ["Orange 11 wk", "Silver 10 wk", "Pink 9 wk"]
  expect tab.texts(css(".overage button")).last() == "Lilac 12 wk"
  expect tab.texts(css(".young button")).first() == "Teal 8 wk"
}

test "a tap counts nothing for a field that was removed while its tab was frozen" {
  var saved = farm_with([])
  tab = open_farm(saved)
  tab.click("South")
  saved.remove_field(south)
  store_farm(tab, saved, is_heard: false)
  tab.click("Silver")
  expect tab.is_visible("Choose a field first.") and verdict(tab) == "Waiting for a bunch."
  tab.click("Log")
  expect tab.is_visible("Nothing has been harvested or lost yet.")
}

test "a tap for a removed field isn't put down to the next field that's added" {
  var saved = farm_with([])
  tab = open_farm(saved)
  tab.click("South")
  saved.remove_field(south)
  saved.add_field("East")
  store_farm(tab, saved, is_heard: each(true, false))
  tab.press("s")
  tab.click("Log")
  expect tab.is_visible("Nothing has been harvested or lost yet.")
}

test "a field has to be chosen again once another tab has replaced the farm" {
  tab = open_farm(norte_farm())
  tab.click("Norte")
  click_each(open_tab("/farm"), ["Load the sample", "Replace"])
  expect tab.is_visible("Choose a field first.") and tab.is_disabled("Silver")
  click_each(tab, ["El Mango", "Silver"])
  expect verdict(tab) == "For export | Silver wk 52 | El Mango, 10 weeks old"
}

test "a tap in a tab that hasn't heard of the new farm counts nothing" {
  tab = open_farm(norte_farm())
  tab.click("Norte")
  sample = sample_as_loaded()
  store_text(tab, sample, is_heard: false)
  tab.click("Silver")
  expect stored_text(tab) == sample and tab.is_visible("Choose a field first.")
  expect tab.is_visible("Another tab has replaced the farm, so that wasn't recorded.")
}
