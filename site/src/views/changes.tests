// Every way of changing the farm, against each thing that can go wrong with the saved records.
import test_tabs { BrowserTab, css, role, wait }
import ../rules/helpers { aged, farm_with, north, today }
import ../rules/shed
import ./pages { open_farm }

with test_tabs

// The steps lead up to a change, and the last one makes it. "A=B" types B into A.
table Way   | address: Str | steps: Str {
  tap       | "/"          | "Red"
  answer    | "/"          | "Brown,22 weeks old"
  reject    | "/"          | "Scarred"
  undo      | "/"          | "Undo"
  order     | "/"          | "Set order,Boxes ordered=5,Save"
  loss      | "/search"    | "Write off,Record loss"
  tagging   | "/ledger"    | "Record tagging,North=5,Save"
  take_back | "/log"       | "Take back,Save"
  add       | "/farm"      | "New field=East,Add field"
  rename    | "/farm"      | "Rename North,Name=Upper,Save"
  remove    | "/farm"      | "Remove South"
  colors    | "/farm"      | "Change colors,Green,Save"
  ages      | "/farm"      | "Change ages,Oldest for export=12,Save"
  replace   | "/farm"      | "Load the sample,Replace"
}

fn take_step(tab: BrowserTab, step: Str) {
  match step.cut('=') {
    (field, some(text)) => tab.type(field, text)
    ("22 weeks old", none) => {
      wait(400ms)
      tab.click(css(".choice", showing: step))
    }
    else => tab.click(step)
  }
}

// Takes all but the last step, and returns that.
fn lead_up_to(way: Way) -> (BrowserTab, Text) {
  var saved = farm_with([(aged(north, 22), 5)])
  shed.count_bunch(edit saved, aged(north, 11), today)
  tab = open_farm(saved, address: way.address)
  steps = way.steps.split(',').list()
  for step in steps[..steps.size - 1] { take_step(tab, step) }
  (tab, steps[steps.size - 1])
}

test "a change is either saved, or else asked about before a reload" {
  (tab, last) = lead_up_to(Way.all[each(0..Way.all.size)])
  is_full = each(true, false)
  before = tab.stored(:unsent, "farm")
  tab.set_storage_full(is_full)
  take_step(tab, last)
  tab.click(role(:link, "Forecast"))
  expect (tab.stored(:unsent, "farm") == before) == is_full and tab.browser_messages() == []
  tab.reload()
  expect tab.browser_messages() == (if is_full { ["Leave site?"] } else { [] })
}

test "no change replaces records that have become unreadable" {
  (tab, last) = lead_up_to(Way.all[each(0..Way.all.size)])
  tab.store(:unsent, "farm", "damaged", is_heard: false)
  take_step(tab, last)
  expect tab.stored(:unsent, "farm") == "damaged"
  expect tab.has_text(role(:alert), "couldn't be read")
}
