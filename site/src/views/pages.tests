// What the page tests share.
import json
import test_tabs { BrowserTab, open_tab }
import ../rules/farm { Farm }
import ../rules/helpers { now }
import ../rules/ribbons { Cycle, Ribbon }

// Opens the page on this farm, with these colors for these ages:
//
//     13 and 1  White      10 and 22  Brown
//     12 and 0  Blue        9         Yellow
//     11        Red         8         Black
pub fn open_farm(take saved: Farm, address: Str = "/") -> BrowserTab {
  saved.cycle = Cycle.starting(now - 13, Ribbon.all) else panic("that's a cycle")
  tab = open_tab(address)
  tab.store(:unsent, "farm", json.encode(saved))
  tab.reload()
  tab
}

pub fn click_each(tab: BrowserTab, targets: [Str]) {
  for target in targets { tab.click(target) }
}
