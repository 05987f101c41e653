import test_tabs { css, open_blank_tab, open_tab, role, wait }

with test_tabs

test "every screen fits a phone and a tablet" {
  set_time_limit(120s)
  tab = open_tab("/")
  tab.resize(each(360, 820), 800)
  for screen in ["Search", "Forecast", "Ledger", "Log", "Farm", "Shed"] {
    tab.click(role(:link, screen))
    expect not tab.overflows_horizontally(css("html"))
  }
}

test "a phone shows the fields and the last reason without scrolling" {
  tab = open_tab("/")
  tab.resize(390, 800)
  reason = tab.bounding_box("Ripening")
  expect reason.y + reason.height <= tab.bounding_box(css("nav")).y
}

test "every tooltip is on something that the keyboard can reach" {
  tab = open_tab(each("/", "/search", "/forecast", "/ledger", "/log", "/farm"))
  expect tab.count(css(`[data-tip]:not(button, a[href], input, select, [tabindex="0"])`)) == 0
}

test "a wrong address leads back to the shed" {
  tab = open_tab("/nowhere")
  tab.click("Go to the shed")
  expect tab.is_visible("Today's order")
}

test "nothing breaks under random use" {
  set_time_limit(120s)
  open_tab(each("/", "/ledger", "/farm")).run_random_steps(40)
}

test "the day ends at midnight in Ecuador, and not in UTC" {
  tab = open_blank_tab()
  tab.set_time_zone("America/Guayaquil")
  tab.visit("/")
  tab.click("Orange")
  wait(19h)
  expect tab.is_visible("Change order")
  wait(1h)
  expect tab.is_visible("Set order")
}
