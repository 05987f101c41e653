import test_tabs { BrowserTab, css, open_tab, wait }
import ../rules/farm { Farm }
import ../rules/helpers { aged, farm_with, norte_farm, north, south }
import ./pages {
  answer_with, click_each, open_farm, sample_as_loaded, store_farm, store_text, stored_text,
  verdict, wait_to_answer,
}

with test_tabs

// Silver could mean two weeks in South.
fn pad_farm() -> Farm {
  farm_with([
    (aged(north, 11), 2),
    (aged(north, 10), 30),
    (aged(south, 10), 20),
    (aged(south, 22), 1),
  ])
}

fn hanging(tab: BrowserTab) -> List<Text> {
  tab.texts(css(".export .left")).map(it => it.replace(" hanging", ""))
}

test "a tap on a color takes one bunch off that field's week" {
  tab = open_farm(pad_farm())
  expect tab.is_disabled("Silver") and tab.is_disabled("Undo") and tab.is_disabled("Scarred")
  click_each(tab, ["North", "Silver", "Silver"])
  expect verdict(tab) == "For export | Silver wk 52 | North, 10 weeks old"
  expect hanging(tab) == ["2", "28", "0"]
  tab.click("South")
  expect hanging(tab) == ["0", "20", "0"]
}

test "a reason rejects the last bunch, and can be changed or withdrawn" {
  tab = open_farm(pad_farm())
  click_each(tab, ["North", "Silver", "Scarred", "Too thin"])
  expect verdict(tab).starts_with("Rejected")
  expect tab.texts(css(".defects [aria-pressed=true]")) == ["Too thin"]
  tab.click("Too thin")
  expect verdict(tab).starts_with("For export") and hanging(tab) == ["2", "29", "0"]
}

test "a bunch beyond those tagged is counted, and flagged" {
  tab = open_farm(pad_farm())
  click_each(tab, ["North", "Orange", "Orange"])
  expect verdict(tab) == "For export | Orange wk 51 | North, 11 weeks old"
  tab.click("Orange")
  expect verdict(tab) == "For export | Orange wk 51 | North, 11 weeks old | 1 more than tagged"
}

test "a color with two unfinished weeks asks, until one is finished" {
  tab = open_farm(pad_farm())
  click_each(tab, ["South", "Silver"])
  expect tab.texts(css(".choice")) == [
    "Silver wk 40 22 weeks old Overage, so not for the order · 1 hanging",
    "Silver wk 52 10 weeks old Counts toward the order · 20 hanging",
  ]

  answer_with(tab, 22)
  expect verdict(tab) == "Overage | Silver wk 40 | South, 22 weeks old"
  tab.click("Silver")
  expect tab.count(css(".choice")) == 0 and hanging(tab) == ["0", "19", "0"]
}

test "the question's choices have one width" {
  tab = open_farm(pad_farm())
  tab.resize(each(390, 1280), 800)
  click_each(tab, ["South", "Silver"])
  wait(1s)
  widths = tab.bounding_boxes(css(".choice")).map(box => box.width)
  expect widths.size == 2 and widths[0] == widths[1]
}

test "the bunch comes off the week that the clerk picks, and no other" {
  (age, fate, left) = each(
    (34, "Overage", ["2", "5", "7"]),
    (22, "Overage", ["3", "4", "7"]),
    (10, "For export", ["3", "5", "6"]),
  )
  tab = open_farm(farm_with([(aged(south, 10), 7), (aged(south, 34), 3), (aged(south, 22), 5)]))
  click_each(tab, ["South", "Silver"])
  answer_with(tab, age)
  expect verdict(tab).starts_with(fate) and verdict(tab).ends_with("South, {age} weeks old")
  tab.click("Silver")
  expect tab.texts(css(".choice b + small")) == [
    "Overage, so not for the order · {left[0]} hanging",
    "Overage, so not for the order · {left[1]} hanging",
    "Counts toward the order · {left[2]} hanging",
  ]
}

test "a question that isn't answered counts nothing" {
  tab = open_farm(pad_farm())
  click_each(tab, ["South", "Silver"])
  wait_to_answer()
  click_each(tab, ["Don't count it", "Silver"])
  wait_to_answer()
  tab.press("enter")
  tab.press("escape")
  expect verdict(tab) == "Waiting for a bunch." and hanging(tab) == ["0", "20", "0"]
}

test "Undo takes bunches back one by one, even after a reload" {
  tab = open_farm(pad_farm())
  click_each(tab, ["North", "Orange", "Silver", "Scarred"])
  tab.reload()
  tab.click("Undo")
  expect tab.is_visible("Took back one bunch: Silver, North.") and hanging(tab) == ["1", "30", "0"]
  tab.click("Undo")
  expect hanging(tab) == ["2", "30", "0"] and tab.is_disabled("Undo")
}

test "two tabs count into the same tally" {
  (first, second) = (open_farm(pad_farm()), open_tab("/"))
  for target in ["North", "Silver", "Silver"] {
    first.click(target)
    second.click(target)
  }

  expect hanging(first) == ["2", "26", "0"] and hanging(second) == hanging(first)
}

test "a page that's left open into a new week ages every ribbon" {
  set_time_limit(120s)
  tab = open_farm(pad_farm())
  click_each(tab, ["North", "Orange"])
  wait(24h * 7)
  expect verdict(tab) == "Waiting for a bunch."
  tab.click("Orange")
  expect verdict(tab) == "Overage | Orange wk 51 | North, 12 weeks old"
}

test "each ribbon shows its age, under the right heading" {
  tab = open_farm(pad_farm())
  expect tab.texts(css(".export button")) == ["Orange 11 wk", "Silver 10 wk", "Pink 9 wk"]
  expect tab.texts(css(".overage button")).last() == "Lilac 12 wk"
  expect tab.texts(css(".young button")).first() == "Teal 8 wk"
}

test "an answer counts nothing once another tab has emptied the farm" {
  tab = open_farm(pad_farm())
  click_each(tab, ["South", "Silver"])
  click_each(open_tab("/farm"), ["Start an empty farm", "Replace"])
  answer_with(tab, 10)
  tab.click("Log")
  expect tab.is_visible("Nothing has been harvested or lost yet.")
}

test "a tap counts nothing for a field that was removed while its tab was frozen" {
  var saved = farm_with([])
  tab = open_farm(saved)
  tab.click("South")
  saved.remove_field(south)
  store_farm(tab, saved, is_heard: false)
  tab.click("Silver")
  expect tab.is_visible("Choose a field first.") and verdict(tab) == "Waiting for a bunch."
  tab.click("Log")
  expect tab.is_visible("Nothing has been harvested or lost yet.")
}

test "a tap for a removed field isn't put down to the next field that's added" {
  var saved = farm_with([])
  tab = open_farm(saved)
  tab.click("South")
  saved.remove_field(south)
  saved.add_field("East")
  store_farm(tab, saved, is_heard: each(true, false))
  tab.press("s")
  tab.click("Log")
  expect tab.is_visible("Nothing has been harvested or lost yet.")
}

test "a field has to be chosen again once another tab has replaced the farm" {
  tab = open_farm(norte_farm())
  tab.click("Norte")
  click_each(open_tab("/farm"), ["Load the sample", "Replace"])
  expect tab.is_visible("Choose a field first.") and tab.is_disabled("Silver")
  click_each(tab, ["El Mango", "Silver"])
  expect verdict(tab) == "For export | Silver wk 52 | El Mango, 10 weeks old"
}

test "a tap in a tab that hasn't heard of the new farm counts nothing" {
  tab = open_farm(norte_farm())
  tab.click("Norte")
  sample = sample_as_loaded()
  store_text(tab, sample, is_heard: false)
  tab.click("Silver")
  expect stored_text(tab) == sample and tab.is_visible("Choose a field first.")
  expect tab.is_visible("Another tab has replaced the farm, so that wasn't recorded.")
}
