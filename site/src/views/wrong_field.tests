import test_tabs { BrowserTab, css, open_tab, role, wait }
import ../rules/closing
import ../rules/farm { Farm }
import ../rules/helpers {
  aged, loma, norte_farm, north, now, shed_farm, south, today, with_old_fruit,
}
import ../rules/journal { FieldId }
import ./pages {
  answer_with, chosen_field, click_each, fates, open_farm, store_farm, stored_farm, verdict,
  wait_to_answer, week_aged,
}

with test_tabs

// Beside what `shed_farm` has, Norte and Sur each have 2 unfound Lilac, and Loma has 1 Orange.
fn move_farm() -> Farm {
  var made = shed_farm()
  for field in [north, south] { made.set_tagged(aged(field, 12), 2) }
  made.set_tagged(aged(loma, 11), 1)
  _ = closing.close(edit made, [now - 12], today)
  made
}

// A field's Orange and Silver.
fn hanging(tab: BrowserTab, field: FieldId) -> List<Int> {
  [11, 10].map(age => stored_farm(tab).ledger().hanging(aged(field, age)))
}

fn choose(tab: BrowserTab, count: Int, field: Str) {
  tab.click("Wrong field")
  tab.type("How many to move", "{count}")
  tab.click(role(:radio, field))
}

fn move_to(tab: BrowserTab, count: Int, field: Str) {
  choose(tab, count, field)
  tab.click("Move")
}

test "the latest bunches move with their colors and reasons, and counting goes on in that field" {
  tab = open_farm(move_farm())
  expect tab.is_disabled("Wrong field")
  click_each(tab, ["Norte", "Orange", "Orange", "Scarred", "Silver"])
  choose(tab, 2, "Sur")
  expect tab.texts(css(".run li")) == ["1 Silver wk 52", "2 Orange wk 51 Scarred", "3 Orange wk 51"]
  expect tab.texts(css(".run .moving b")) == ["1", "2"]
  tab.click("Move")
  expect tab.is_visible("Moved 2 bunches to Sur.") and fates(tab) == "2 1 0 0"
  expect hanging(tab, north) == [9, 10] and hanging(tab, south) == [9, 9]
  tab.click("Log")
  expect tab.texts(css("tbody tr")).filter(row => row.contains("scarred"))
    == ["Mar 1, 2027 Sur Orange wk 51 11 weeks Rejected: scarred 1 Take back"]
  click_each(tab, ["Shed", "Orange"])
  expect hanging(tab, south) == [8, 9]
}

test "reasons and Undo apply to the moved bunches, one at a time" {
  tab = open_farm(move_farm())
  click_each(tab, ["Norte", "Orange", "Orange", "Scarred", "Silver"])
  move_to(tab, 2, "Sur")
  tab.click("Too thin")
  expect verdict(tab) == "Rejected | Silver wk 52 | Sur, 10 weeks old" and fates(tab) == "1 2 0 0"
  click_each(tab, ["Undo", "Undo"])
  expect hanging(tab, south) == [10, 10] and fates(tab) == "1 0 0 0"
  expect verdict(tab) == "For export | Orange wk 51 | Norte, 11 weeks old"
}

test "only the last field's run is listed, cancelling changes nothing, and an excess is flagged" {
  tab = open_farm(move_farm())
  click_each(tab, ["Sur", "Silver", "Norte", "Orange", "Orange", "Orange", "Wrong field"])
  expect tab.count(css(".run li")) == 3 and tab.value("How many to move") == "1"
  expect tab.texts(css(".others label")) == ["Sur", "Loma"]
  before = stored_farm(tab)
  click_each(tab, ["Move", role(:radio, "Sur"), "Cancel"])
  expect stored_farm(tab) == before and chosen_field(tab) == "Norte"
  move_to(tab, 3, "Loma")
  expect verdict(tab) == "For export | Orange wk 51 | Loma, 11 weeks old | 2 more than tagged"
  expect hanging(tab, north) == [10, 10] and hanging(tab, south) == [10, 9]
  expect fates(tab) == "4 0 0 0"
}

test "a closed ribbon's bunch is moved by keyboard, and the unfound follow" {
  tab = open_farm(move_farm())
  for key in ["m", "1", "l"] { tab.press(key) }
  if each(true, false) { tab.press("m") } else { tab.press_in("Wrong field", "enter") }

  // No key counts behind the dialog.
  for key in ["o", "tab", "space", "enter"] { tab.press(key) }
  expect tab.is_visible("Moved 1 bunch to Sur.") and fates(tab) == "0 0 1 0"
  expect [north, south].map(field => stored_farm(tab).ledger().unfound(aged(field, 12))) == [2, 1]
  tab.press("o")
  expect hanging(tab, south) == [9, 10]
  tab.click("Recovery")
  expect tab.texts(css("tbody tr"))[..2] == ["Norte 0.0% 2 0 0 2 0", "Sur 50.0% 2 1 0 1 0"]
}

test "a move reaches 30 bunches, outlasts a reload, and can't be made the next day" {
  set_time_limit(120s)
  tab = open_farm(move_farm())
  tab.click("Norte")
  for _ in 0..32 { tab.click("Orange") }
  choose(tab, 30, "Sur")
  expect tab.count(css(".run li")) == 30
  tab.click("Move")
  if each(true, false) { tab.reload() }
  expect verdict(tab) == "For export | Orange wk 51 | Sur, 11 weeks old | 20 more than tagged"
  expect hanging(tab, north) == [8, 10] and tab.browser_messages() == []
  expect stored_farm(tab).ledger().balance(aged(north, 11)).excess() == 0
  wait(24h)
  expect tab.is_disabled("Wrong field")
  tab.click("Orange")
  expect not tab.is_disabled("Wrong field")
}

test "nothing moves if another tab changes the latest bunches meanwhile" {
  tab = open_farm(move_farm())
  click_each(tab, ["Norte", "Orange"])
  choose(tab, 1, "Sur")
  click_each(open_tab("/"), ["Undo", "Norte", "Silver"])
  tab.click("Move")
  expect tab.is_visible("Nothing moved, since the records or the day have just changed.")
  expect hanging(tab, north) == [10, 9] and hanging(tab, south) == [10, 10]
  expect chosen_field(tab) == "Norte"
}

test "a farm with one field has nowhere to move a bunch" {
  tab = open_farm(norte_farm())
  click_each(tab, ["Norte", "Orange"])
  tab.press("m")
  expect tab.is_disabled("Wrong field") and tab.count(css("dialog")) == 0
}

test "each bunch that could be from two weeks in the right field is asked about" {
  tab = open_farm(with_old_fruit(move_farm()))
  click_each(tab, ["Norte", "Orange", "Silver", "Orange", "Scarred", "Orange", "Orange"])
  before = stored_farm(tab)
  move_to(tab, 5, "Sur")
  expect tab.texts(css(".asked")) == ["5 Orange wk 51 It was counted as 11 weeks old in Norte."]
  answer_with(tab, 23)
  expect tab.texts(css(".asked"))
    == ["3 Orange wk 51 Scarred It was counted as 11 weeks old in Norte."]
  answer_with(tab, 11)
  expect stored_farm(tab) == before
    and tab.texts(css(".choice")) == [
      "Orange wk 39 23 weeks old Overage, so not for the order · 1 hanging",
      "Orange wk 51 11 weeks old Counts toward the order · 9 hanging",
    ]

  // That finishes the old week, so the last bunch needs no question.
  answer_with(tab, 23)
  expect tab.is_visible("Moved 5 bunches to Sur.") and tab.count(css("dialog")) == 0
  expect fates(tab) == "2 1 2 0" and hanging(tab, south) == [8, 9]
  expect hanging(tab, north) == [10, 10]
}

test "going back from a question moves nothing, and forgets the answers" {
  tab = open_farm(with_old_fruit(move_farm()))
  click_each(tab, ["Norte", "Orange", "Orange"])
  move_to(tab, 2, "Sur")
  answer_with(tab, 23)
  wait_to_answer()
  if each(true, false) { tab.click("Go back") } else { tab.press("escape") }
  expect hanging(tab, north) == [8, 10] and tab.value("How many to move") == "2"
  click_each(tab, [role(:radio, "Loma"), "Move"])
  expect fates(tab) == "2 0 0 0" and tab.is_visible("1 more than tagged")
}

test "a bunch that was found late is asked about, and can be found late in the right field" {
  var saved = move_farm()
  for field in [north, south] { saved.set_tagged(aged(field, 23), 1) }
  _ = closing.close(edit saved, [now - 23], today)
  tab = open_farm(saved)
  click_each(tab, ["Norte", "Orange", "Found late", css(".choice")])
  move_to(tab, 1, "Sur")
  expect tab.texts(css(".choice b")) == ["23 weeks old", "11 weeks old"]
  age = each(23, 11)
  answer_with(tab, age)
  if age == 11 { click_each(tab, ["Found late", css(".choice")]) }
  expect verdict(tab) == "Overage | Orange wk 39 | Sur, 23 weeks old"
  expect [north, south].map(field => stored_farm(tab).ledger().unfound(aged(field, 23))) == [1, 0]
}

test "the count, the field and the week can all be chosen by keyboard" {
  tab = open_farm(with_old_fruit(move_farm()))
  for key in ["3", "s", "o", "m", "down", "tab", "down", "enter"] { tab.press(key) }
  wait_to_answer()
  for key in ["tab", "enter", "z"] { tab.press(key) }
  expect tab.is_visible("Took back one bunch: Orange, Sur.")
  expect verdict(tab) == "For export | Silver wk 52 | Sur, 10 weeks old"
}

test "nothing moves to a field that another tab has removed" {
  var saved = move_farm()
  saved.add_field("Vega")
  tab = open_farm(saved)
  click_each(tab, ["Norte", "Orange"])
  choose(tab, 1, "Vega")
  var later = stored_farm(tab)
  later.remove_field(saved.fields[3].id)
  store_farm(tab, later, is_heard: each(true, false))
  tab.click("Move")
  expect tab.is_visible("Nothing moved, since the records or the day have just changed.")
  expect stored_farm(tab) == later and chosen_field(tab) == "Norte"
}

test "nothing moves if another tab counts a bunch, or the day ends, during a question" {
  set_time_limit(120s)
  tab = open_farm(with_old_fruit(move_farm()))
  click_each(tab, ["Norte", "Orange"])
  move_to(tab, 1, "Sur")
  wait_to_answer()
  if each(true, false) { click_each(open_tab("/"), ["Norte", "Orange"]) } else { wait(24h) }
  before = stored_farm(tab)
  tab.click(week_aged(23))
  expect tab.is_visible("Nothing moved, since the records or the day have just changed.")
  expect stored_farm(tab) == before and tab.count(css("dialog")) == 0
}

test "a question can't be answered once another tab has replaced the farm" {
  tab = open_farm(with_old_fruit(move_farm()))
  click_each(tab, ["Norte", "Orange"])
  move_to(tab, 1, "Sur")
  store_farm(tab, Farm { ..stored_farm(tab), edition: "restored" })
  expect tab.is_visible("Another tab has replaced the farm, so nothing can be moved.")
  expect tab.count(css(".choice")) == 0 and tab.is_disabled("Move")
}

test "when two tabs move the same bunches, only the first does" {
  (first, second) = (open_farm(move_farm()), open_tab("/"))
  click_each(first, ["Norte", "Orange", "Orange"])
  choose(first, 1, "Sur")
  choose(second, 2, "Loma")
  for tab in [first, second] { tab.click("Move") }
  expect second.is_visible("Nothing moved, since the records or the day have just changed.")
  expect [north, south, loma].map(field => hanging(second, field)[0]) == [9, 9, 1]
}

test "the dialog doesn't come back after the clerk has left the shed" {
  tab = open_farm(move_farm())
  click_each(tab, ["Log", "Shed", "Norte", "Orange", "Wrong field"])
  expect tab.count(css("dialog")) == 1
  tab.back()
  tab.click("Shed")
  expect tab.count(css("dialog")) == 0
}

test "a move doesn't offer Found late, which only the last bunch gets" {
  tab = open_farm(with_old_fruit(shed_farm(), is_closed: true))
  click_each(tab, ["Norte", "Orange", "Silver"])
  move_to(tab, 2, "Sur")
  expect tab.count(css("dialog")) == 0 and fates(tab) == "2 0 0 0"
  expect not tab.is_visible("Found late")
  tab.click("Undo")
  expect verdict(tab) == "For export | Orange wk 51 | Sur, 11 weeks old"
  expect tab.is_visible("Found late")
}
