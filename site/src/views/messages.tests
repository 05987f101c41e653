// Where the page's passing messages lie, however many come.
import json
import test_tabs { BrowserTab, css, open_blank_tab }
import ../rules/farm { Farm }
import ../rules/helpers { aged, north, shed_farm, south }
import ./pages { stored_farm }

with test_tabs

fn open_on_touch_screen(saved: Farm, width: Int, height: Int) -> BrowserTab {
  tab = open_blank_tab()
  tab.add_touch_screen()
  tab.visit("/")
  tab.resize(width, height)
  tab.store(:unsent, "farm", json.encode(saved))
  tab
}

test "on a phone, a field can be touched straight after five Undos" {
  set_time_limit(120s)
  tab = open_on_touch_screen(shed_farm(), 390, 800)
  tab.tap("Norte")
  for target in ["Orange", "Undo"] {
    for _ in 0..5 { tab.tap(target) }
  }

  expect tab.count(css(".toast")) > 1
  tab.tap("Sur")
  tab.tap("Orange")
  expect [north, south].map(field => stored_farm(tab).ledger().hanging(aged(field, 11))) == [10, 9]
}
