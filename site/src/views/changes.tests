// Every way of changing the farm, against each thing that can go wrong with the saved records.
import test_tabs { BrowserTab, css, role }
import ../rules/backup
import ../rules/closing
import ../rules/farm { Farm }
import ../rules/helpers { aged, farm_with, north, now, today }
import ../rules/shed
import ./pages { answer_with, open_farm, restore_elsewhere, store_text, stored_text, week_aged }

with test_tabs

// The steps lead up to a change, and the last one makes it. "A=B" types B into A.
table Way   | address: Str | steps: Str {
  tap       | "/"          | "North,Orange"
  answer    | "/"          | "North,Silver,22 weeks old"
  reject    | "/"          | "Scarred"
  undo      | "/"          | "Undo"
  late      | "/"          | "Found late,23 weeks old"
  move      | "/"          | "Wrong field,South radio,Move"
  order     | "/"          | "Set order,Boxes ordered=5,Save"
  loss      | "/search"    | "Write off,Record loss"
  tagging   | "/ledger"    | "Record tagging,North=5,Save"
  take_back | "/log"       | "Take back,Save"
  close     | "/recovery"  | "Close week 40,Close 1 ribbon"
  reopen    | "/recovery"  | "Reopen week 39"
  add       | "/farm"      | "New field=East,Add field"
  rename    | "/farm"      | "Rename North,Name=Upper,Save"
  remove    | "/farm"      | "Remove South"
  colors    | "/farm"      | "Change colors,Green,Save"
  ages      | "/farm"      | "Change ages,Oldest for export=12,Save"
  replace   | "/farm"      | "Load the sample,Replace"
}

fn take_step(tab: BrowserTab, step: Str) {
  match step.cut('=') {
    (field, some(text)) => tab.type(field, text)
    ("22 weeks old", none) => answer_with(tab, 22)
    ("23 weeks old", none) => tab.click(week_aged(23))
    ("South radio", none) => tab.click(role(:radio, "South"))
    else => tab.click(step)
  }
}

fn busy_farm() -> Farm {
  var made = farm_with([(aged(north, 22), 5), (aged(north, 23), 5)])
  _ = closing.close(edit made, [now - 23], today)
  shed.count_bunch(edit made, aged(north, 11), today)
  made
}

// Takes all but the last step, and returns that.
fn lead_up_to(way: Way) -> (BrowserTab, Text) {
  tab = open_farm(busy_farm(), address: way.address)
  steps = way.steps.split(',').list()
  for step in steps[..steps.size - 1] { take_step(tab, step) }
  (tab, steps[steps.size - 1])
}

test "a change is either saved, or else asked about before a reload" {
  (tab, last) = lead_up_to(Way.all[each(0..Way.all.size)])
  is_full = each(true, false)
  before = stored_text(tab)
  tab.set_storage_full(is_full)
  take_step(tab, last)
  tab.click(role(:link, "Forecast"))
  expect (stored_text(tab) == before) == is_full and tab.browser_messages() == []
  tab.reload()
  expect tab.browser_messages() == (if is_full { ["Leave site?"] } else { [] })
}

test "no change replaces records that have become unreadable" {
  (tab, last) = lead_up_to(Way.all[each(0..Way.all.size)])
  store_text(tab, "damaged", is_heard: false)
  take_step(tab, last)
  expect stored_text(tab) == "damaged"
  expect tab.has_text(role(:alert), "couldn't be read")
}

// What another tab saves when it restores a farm that has the same fields and records.
fn same_farm_restored() -> Text? { stored_text(restore_elsewhere(backup.write(busy_farm()))) }

test "no change reaches a farm that its tab hasn't heard of" {
  way = Way.all[each(0..Way.all.size)]
  (tab, last) = lead_up_to(way)
  restored = same_farm_restored()
  store_text(tab, restored, is_heard: false)
  take_step(tab, last)
  expect stored_text(tab) == restored

  // The page says so once, and only the Log's dialog stays open.
  expect tab.texts(css(".toast span")) == [
    if way == :replace {
      "The records have just changed, so nothing was replaced."
    } else {
      "Another tab has replaced the farm, so that wasn't recorded."
    },
  ]

  expect tab.is_visible(css("dialog")) == (way == :take_back)
}

test "no dialog that was opened for one farm changes the next" {
  (tab, last) = lead_up_to(
    each(
      Way.answer, :late, :move, :order, :loss, :tagging, :take_back, :close, :rename, :colors,
      :ages,
    )
  )
  restored = same_farm_restored()
  store_text(tab, restored)
  expect tab.has_text(css("dialog .alert"), "Another tab has replaced the farm")
  if last is "Save" | "Move" | "Record loss" | "Close 1 ribbon" {
    expect tab.is_disabled(last)
  } else {
    take_step(tab, last)
  }

  expect stored_text(tab) == restored
}
