// Which field the page starts on: in a new tab, in a backup, and after a reload or a crash.
import test_tabs { BrowserTab, TabStorageArea, css, open_blank_tab, open_tab, role, wait }
import ../rules/helpers { aged, north, shed_farm }
import ../views/pages {
  chosen_field, click_each, download_backup, fates, open_farm, restore_elsewhere, store_farm,
  stored_farm,
}

with test_tabs

data Stored { area: TabStorageArea, key: Text, text: Text? }

fn all_stored(tab: BrowserTab) -> List<Stored> {
  var all = List<Stored>()
  for area in [TabStorageArea.local, :session, :unsent] {
    for key in tab.stored_keys(area) { all.push(Stored { area, key, text: tab.stored(area, key) }) }
  }

  all
}

// A browser that's killed starts again with what had reached the disk, which may include the tab's
// own storage. The latest of :unsent is put back once the page has opened.
fn crash(tab: BrowserTab, on_disk: [Stored], restores_tab: Bool) -> BrowserTab {
  latest = all_stored(tab)
  for it in latest { tab.store(it.area, it.key, none, is_heard: false) }
  for it in on_disk { tab.store(it.area, it.key, it.text, is_heard: false) }
  tab.close()
  next = open_blank_tab()
  for it in on_disk {
    if restores_tab and it.area == :session { next.store(it.area, it.key, it.text) }
  }

  next.visit("/")
  for it in latest {
    if it.area == :unsent { next.store(it.area, it.key, it.text) }
  }

  next
}

test "a reload keeps the field that was chosen last, even before its first bunch" {
  tab = open_farm(shed_farm())
  click_each(tab, ["Norte", "Orange", "Sur"])
  tab.reload()
  expect chosen_field(tab) == "Sur" and stored_farm(tab).ledger().hanging(aged(north, 11)) == 9
  click_each(tab, ["Sur", "Orange"])
  tab.reload()
  expect chosen_field(tab) == "Sur"
}

test "a crash doesn't go back to the last bunch's field, once another has been chosen" {
  tab = open_farm(shed_farm())
  click_each(tab, ["Norte", "Orange", "Sur"])
  expect chosen_field(crash(tab, all_stored(tab), each(true, false))) is none
}

test "after a crash, all the bunches are back and a field has to be chosen" {
  tab = open_farm(shed_farm())
  click_each(tab, ["Norte", "Orange"])
  on_disk = all_stored(tab)
  click_each(tab, ["Sur", "Orange", "Orange", "Silver"])
  next = crash(tab, on_disk, each(true, false))
  expect fates(next) == "4 0 0 0"
  expect chosen_field(next) is none and next.is_disabled("Orange")
}

test "a reload keeps this tab's field, whatever another tab has counted" {
  (tab, other) = (open_farm(shed_farm()), open_tab("/"))
  click_each(tab, ["Norte", "Orange"])
  click_each(other, ["Sur", "Orange"])
  for each_tab in [tab, other] { each_tab.reload() }
  expect chosen_field(tab) == "Norte" and chosen_field(other) == "Sur"
}

test "a crash doesn't bring back the field of a page that was left earlier" {
  tab = open_farm(shed_farm())
  click_each(tab, ["Norte", "Orange"])
  tab.fire_event(css("html"), "pagehide")
  while_away = all_stored(tab)
  tab.fire_event(css("html"), "pageshow")
  tab.click("Sur")
  expect while_away.any(it => it.area == :session)

  // The disk may or may not have heard that the page came back.
  has_heard = each(true, false)
  if not has_heard { wait(1m) }
  expect chosen_field(crash(tab, if has_heard { all_stored(tab) } else { while_away }, true))
    is none
}

test "a reload with no room to save doesn't go back to an earlier field" {
  tab = open_farm(shed_farm())
  click_each(tab, ["Norte", "Orange"])
  tab.reload()
  tab.set_storage_full(true)
  tab.click("Sur")
  tab.reload()
  expect chosen_field(tab) is none
}

test "a tab that's counting in the sample keeps its field when another tab chooses one" {
  tab = open_tab("/")
  tab.click("Orange")
  click_each(open_tab("/"), ["El Mango", "Orange"])
  expect chosen_field(tab) == "La Ceiba"
}

test "a first visit's field isn't carried over to another farm" {
  tab = open_tab("/")
  store_farm(tab, shed_farm())
  if each(true, false) { tab.reload() }
  expect chosen_field(tab) is none and tab.is_disabled("Orange")
}

test "the sample opens on its last bunch's field, until another has been chosen" {
  tab = open_tab("/")
  tab.reload()
  expect chosen_field(tab) == "La Ceiba"
  on_disk = all_stored(tab)
  tab.click("El Mango")
  if each(true, false) { tab.click("Orange") }
  expect chosen_field(crash(tab, on_disk, each(true, false))) is none
}

test "a restored backup starts on the field of its last bunch, if that came today" {
  set_time_limit(120s)
  tab = open_farm(shed_farm())
  click_each(tab, ["Norte", "Orange", "Sur"])
  backup = download_backup(tab)
  is_next_day = each(false, true)
  if is_next_day { wait(24h) }
  other = restore_elsewhere(backup)
  other.click("Shed")
  if is_next_day {
    expect chosen_field(other) is none and fates(other) == "0 0 0 0"
  } else {
    expect chosen_field(other) == "Norte" and fates(other) == "1 0 0 0"
  }
}

test "a new tab has no field, but can reject the last bunch" {
  tab = open_farm(shed_farm())
  click_each(tab, ["Norte", "Orange"])
  second = open_tab("/")
  expect chosen_field(second) is none and second.is_disabled("Orange")
  second.click("Scarred")
  expect fates(tab) == "0 1 0 0" and chosen_field(tab) == "Norte"
}

type Field = Int where 0 <= it <= 2
type Lag = Int where 0 <= it <= 4

type Step =
  | choose(Field)
  | count
  | undo
  | move
  | count_elsewhere(Field)
  | reload
  | crash(steps_lost: Lag, restores_tab: Bool)

type Steps = List<Step> where it.size <= 6

const names: List<Text> = ["Norte", "Sur", "Loma"]

test "the page is never on a field that the clerk has left, and only a crash forgets it" (
  steps: Steps,
) {
  set_time_limit(120s)
  var tab = open_farm(shed_farm()), wanted = "", has_crashed = false, history = List<List<Stored>>()
  for step in [Step.choose(0), :count] + steps {
    history.push(all_stored(tab))
    match step {
      :choose(field) => {
        tab.click(names[field])
        (wanted, has_crashed) = (names[field], false)
      }
      :count => if tab.is_enabled("Orange") { tab.click("Orange") }
      :undo => if tab.is_enabled("Undo") { tab.click("Undo") }
      :move => if tab.is_enabled("Wrong field") {
        tab.click("Wrong field")
        right = tab.texts(css(".others label"))[0]
        click_each(tab, [role(:radio, right), "Move"])
        (wanted, has_crashed) = (right, false)
      }
      :count_elsewhere(field) => {
        other = open_tab("/")
        click_each(other, [names[field], "Silver"])
        other.close()
      }
      :reload => tab.reload()
      :crash(steps_lost, restores_tab) => {
        tab = crash(tab, history[max(history.size - 1 - steps_lost, 0)], restores_tab)
        has_crashed = true
      }
    }

    expect chosen_field(tab) == wanted or (has_crashed and chosen_field(tab) is none)
  }
}
