// Where the page's passing messages lie, however many come.
import test_tabs { BrowserTab, css, open_blank_tab, role, wait }
import ../rules/closing
import ../rules/farm { Farm }
import ../rules/helpers { aged, north, now, shed_farm, south, today }
import ./pages { click_each, store_farm, stored_farm }

with test_tabs

fn open_on_touch_screen(saved: Farm, width: Int, height: Int) -> BrowserTab {
  tab = open_blank_tab()
  tab.add_touch_screen()
  tab.visit("/")
  tab.resize(width, height)
  store_farm(tab, saved)
  tab
}

test "on a phone, a field can be touched straight after five Undos" {
  set_time_limit(120s)
  tab = open_on_touch_screen(shed_farm(), 390, 800)
  tab.tap("Norte")
  for target in ["Orange", "Undo"] {
    for _ in 0..5 { tab.tap(target) }
  }

  expect tab.count(css(".toast")) > 1
  tab.tap("Sur")
  tab.tap("Orange")
  expect [north, south].map(field => stored_farm(tab).ledger().hanging(aged(field, 11))) == [10, 9]
}

const longest_name = "Hacienda La Esperanza 20"

// No message lies over any part of a button that shows below the top bar, wherever the page is
// scrolled to.
fn expect_buttons_clear(tab: BrowserTab) {
  for distance in [-2000.0, 100.0, 250.0] {
    tab.scroll_by(role(:link, "Shed"), 0.0, distance)
    wait(300ms)
    bar = tab.bounding_box(css(".shell > header"))
    floor = bar.y + bar.height
    buttons = tab.bounding_boxes(css(".fields button, .ribbon, .defects button, .latest > button"))
    for message in tab.bounding_boxes(css(".toasts, .toast")) {
      expect message.y + message.height <= floor or not buttons.any(it => it.overlaps(message))
    }
  }
}

// The message is in the window, with all its words, and nothing lies over it.
fn expect_seen(tab: BrowserTab, text: Str, width: Int, height: Int) {
  words = css(".toast span", text: text)
  (box, list) = (tab.bounding_box(words), tab.bounding_box(css(".toasts")))
  expect box.x >= 0.0 and box.x + box.width <= F64(width)
  expect box.y >= max(list.y, 0.0) and box.y + box.height <= min(list.y + list.height, F64(height))
  tab.hover(words)
  tab.hover(role(:link, "Shed"))
}

test "no message covers a button of the shed's, and the latest refusal is seen" {
  set_time_limit(120s)
  (width, height) = each((320, 568), (390, 800), (667, 375), (844, 390), (770, 1000), (992, 700))
  var saved = shed_farm()
  saved.rename_field(south, longest_name)
  saved.set_tagged(aged(south, 23), 1)
  _ = closing.close(edit saved, [now - 23], today)
  tab = open_on_touch_screen(saved, width, height)
  for key in ["1", "o", "o", "o", "o", "o", "z", "z", "m"] { tab.press(key) }
  click_each(tab, [role(:radio, longest_name), "Move"])
  expect tab.is_visible("Found late")
  expect_buttons_clear(tab)
  expect_seen(tab, "Moved 1 bunch to {longest_name}.", width, height)

  // Refusals never take each other's place, so any number can show at once.
  for edition in 0..12 {
    tab.press("1")
    replaced = Farm { ..stored_farm(tab), edition: "{edition}" }
    store_farm(tab, replaced, is_heard: false)
    tab.press("o")
  }

  tab.press("m")
  store_farm(tab, Farm { ..stored_farm(tab), recent: [] }, is_heard: false)
  click_each(tab, [role(:radio, "Norte"), "Move"])
  for key in ["2", "o", "o", "o", "z", "z", "z"] { tab.press(key) }
  expect tab.count(css(".toast[data-kind=error]")) == 13
  expect_buttons_clear(tab)
  expect_seen(tab, "Nothing moved, since the records or the day have just changed.", width, height)
}
