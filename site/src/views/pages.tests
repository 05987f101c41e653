// What the page tests share.
import json
import test_tabs { BrowserTab, open_tab }
import ../rules/farm { Farm }
import ../rules/helpers { norte_farm, now }
import ../rules/ribbons { Cycle, Ribbon }

// Opens the page on this farm, with these colors for these ages:
//
//     13 and 1  White      10 and 22  Brown
//     12 and 0  Blue        9         Yellow
//     11        Red         8         Black
pub fn open_farm(saved: Farm, address: Str = "/") -> BrowserTab {
  tab = open_tab(address)
  store_farm(tab, saved)
  tab.reload()
  tab
}

// Opens the page on `norte_farm`, with its own colors.
pub fn open_norte(address: Str = "/") -> BrowserTab {
  tab = open_tab(address)
  tab.store(:unsent, "farm", json.encode(norte_farm()))
  tab.reload()
  tab
}

// Saves a farm with the colors of `open_farm`, as another tab would. A tab that's frozen doesn't
// hear of it.
pub fn store_farm(tab: BrowserTab, take saved: Farm, is_heard: Bool = true) {
  saved.cycle = Cycle.starting(now - 13, Ribbon.all) else panic("that's a cycle")
  tab.store(:unsent, "farm", json.encode(saved), is_heard: is_heard)
}

pub fn stored_farm(tab: BrowserTab) -> Farm {
  json.decode<Farm>(tab.stored(:unsent, "farm") else panic("nothing is saved"))
}

pub fn click_each(tab: BrowserTab, targets: [Str]) {
  for target in targets { tab.click(target) }
}
