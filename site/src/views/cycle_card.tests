import test_tabs { BrowserTab, css, role }
import ./pages { click_each, open_norte }

with test_tabs

fn open_colors() -> BrowserTab {
  tab = open_norte(address: "/farm")
  tab.click("Change colors")
  tab
}

test "dropping a color leaves overage fruit overage" {
  tab = open_colors()
  click_each(tab, [role(:checkbox, "Green"), "Save", "Shed", "Norte", "Lilac"])
  expect tab.texts(css(".fates div")) == ["For export 0", "Rejected 0", "Overage 1", "Too young 0"]
}
