import test_tabs { css, open_tab, role, wait }
import ../rules/ages { Ages }
import ../rules/helpers { aged, farm_with, now, shed_farm, south, two_field_farm, with_old_fruit }
import ./pages {
  answer_with, chosen_field, click_each, fates, on_ribbons, open_farm, sample_as_loaded, store_text,
  stored_text, verdict, wait_to_answer, week_aged,
}

with test_tabs

test "a color with two unfinished weeks asks, until one is finished" {
  tab = open_farm(two_field_farm())
  click_each(tab, ["South", "Silver"])
  expect tab.texts(css(".choice")) == [
    "Silver wk 40 22 weeks old Overage, so not for the order · 1 hanging",
    "Silver wk 52 10 weeks old Counts toward the order · 20 hanging",
  ]

  answer_with(tab, 22)
  expect verdict(tab) == "Overage | Silver wk 40 | South, 22 weeks old"
  tab.click("Silver")
  expect tab.count(css(".choice")) == 0 and on_ribbons(tab) == ["0", "19", "0"]
}

test "the question's choices have one width" {
  tab = open_farm(two_field_farm())
  tab.resize(each(390, 1280), 800)
  click_each(tab, ["South", "Silver"])
  wait(1s)
  widths = tab.bounding_boxes(css(".choice")).map(box => box.width)
  expect widths.size == 2 and widths[0] == widths[1]
}

test "the bunch comes off the week that the clerk picks, and no other" {
  (age, fate, left) = each(
    (34, "Overage", ["2", "5", "7"]),
    (22, "Overage", ["3", "4", "7"]),
    (10, "For export", ["3", "5", "6"]),
  )
  tab = open_farm(farm_with([(aged(south, 10), 7), (aged(south, 34), 3), (aged(south, 22), 5)]))
  click_each(tab, ["South", "Silver"])
  answer_with(tab, age)
  expect verdict(tab).starts_with(fate) and verdict(tab).ends_with("South, {age} weeks old")
  tab.click("Silver")
  expect tab.texts(css(".choice b + small")) == [
    "Overage, so not for the order · {left[0]} hanging",
    "Overage, so not for the order · {left[1]} hanging",
    "Counts toward the order · {left[2]} hanging",
  ]
}

test "a question that isn't answered counts nothing" {
  tab = open_farm(two_field_farm())
  click_each(tab, ["South", "Silver"])
  wait_to_answer()
  click_each(tab, ["Don't count it", "Silver"])
  wait_to_answer()
  tab.press("enter")
  tab.press("escape")
  expect verdict(tab) == "Waiting for a bunch." and on_ribbons(tab) == ["0", "20", "0"]
}

test "an answer counts nothing once another tab has emptied the farm" {
  tab = open_farm(two_field_farm())
  click_each(tab, ["South", "Silver"])
  click_each(open_tab("/farm"), ["Start an empty farm", "Replace"])
  answer_with(tab, 10)
  tab.click("Log")
  expect tab.is_visible("Nothing has been harvested or lost yet.")
}

test "a tap's question is still there when the clerk comes back to the shed" {
  tab = open_farm(with_old_fruit(shed_farm()))
  click_each(tab, ["Log", "Shed", "Sur", "Orange"])
  tab.back()
  tab.click("Shed")
  expect tab.texts(css(".choice b")) == ["23 weeks old", "11 weeks old"] and fates(tab) == "0 0 0 0"
}

test "a tap's question is dropped when its own tab replaces the farm" {
  tab = open_farm(with_old_fruit(shed_farm()), address: "/farm")
  click_each(tab, ["Shed", "Sur", "Orange"])
  tab.back()
  click_each(tab, ["Load the sample", "Replace"])
  expect chosen_field(tab) == "La Ceiba" and tab.count(css("dialog")) == 0
}

test "an answer for a replaced farm gets a message only in a tab that has unsaved taps" {
  has_unsaved = each(true, false)
  tab = open_farm(with_old_fruit(shed_farm()))
  tab.set_storage_full(has_unsaved)
  click_each(tab, ["Sur", "Silver", "Orange"])
  tab.set_storage_full(false)
  sample = sample_as_loaded()
  store_text(tab, sample)
  expect tab.is_visible("Another tab has replaced the farm, so no answer will count this bunch.")
  answer_with(tab, 11)
  expect tab.is_visible("Another tab has replaced the farm, so that wasn't recorded.")
    == has_unsaved
  expect stored_text(tab) == sample and tab.count(css("dialog")) == 0
}

type Asker = tap | move | rejected_move | found_late | rejected_found_late

// Orange's button stands for 11 weeks, and Sur has more of it at 23, which is closed for Found
// late. That's of export age too if the ages have since been raised.
test "each choice of a week says what then becomes of the bunch, whatever asks" {
  asker = Asker.all[each(0..Asker.all.size)]
  (first, last) = each((9, 11), (0, 23), (12, 14))
  is_late = asker is :found_late | :rejected_found_late
  age = if is_late { 23 } else { each(23, 11) }
  var saved = with_old_fruit(shed_farm(), is_closed: is_late)
  saved.change_ages(Ages { first, last }, now)

  tab = open_farm(saved)
  click_each(tab, [if asker is :move | :rejected_move { "Norte" } else { "Sur" }, "Orange"])
  if asker is :rejected_move | :rejected_found_late { tab.click("Scarred") }
  match asker {
    :tap => {}
    :move | :rejected_move => click_each(tab, ["Wrong field", role(:radio, "Sur"), "Move"])
    :found_late | :rejected_found_late => tab.click("Found late")
  }

  said = tab.texts(week_aged(age))[0]
  if is_late { tab.click(week_aged(age)) } else { answer_with(tab, age) }
  expect said.contains("Counts toward the order") == fates(tab).starts_with("1 ")
  if said.contains("Rejected") { expect tab.texts(css(".verdict > b")) == ["Rejected"] }
}

test "a move's question doesn't say that a rejected bunch counts toward the order" {
  (is_scarred, consequence, counts) = each(
    (true, "Rejected, so not for the order", "0 1 0 0"),
    (false, "Counts toward the order", "1 0 0 0"),
  )
  tab = open_farm(with_old_fruit(shed_farm()))
  click_each(tab, ["Norte", "Orange"])
  if is_scarred { tab.click("Scarred") }
  click_each(tab, ["Wrong field", role(:radio, "Sur"), "Move"])
  expect tab.texts(css(".choice b + small"))
    == ["Overage, so not for the order · 2 hanging", "{consequence} · 10 hanging"]
  answer_with(tab, 11)
  expect fates(tab) == counts
}
