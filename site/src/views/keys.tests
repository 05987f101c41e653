import test_tabs { css, wait }
import ../rules/helpers { aged, farm_with, south }
import ./pages { open_farm }

with test_tabs

test "bunches are counted, rejected and undone from the keyboard" {
  tab = open_farm(farm_with([]), address: "/log")
  tab.click("Shed")
  for key in ["r", "2", "r", "n", "x", "4", "y", "z"] { tab.press(key) }
  expect tab.texts(css(".fates dd")) == ["1", "1", "0", "0"]
  expect tab.texts(css("[aria-pressed=true]")) == ["South", "Scarred"]
}

test "a held key counts once, and no key counts behind a question" {
  tab = open_farm(farm_with([(aged(south, 22), 1)]))
  tab.press("2")
  tab.key_down("r")
  tab.key_repeat("r")
  tab.key_up("r")
  for key in ["n", "r"] { tab.press(key) }
  tab.press("escape")
  expect tab.texts(css(".fates dd")) == ["1", "0", "0", "0"]
}

test "the keys count nothing on another screen" {
  tab = open_farm(farm_with([]))
  tab.press("2")
  tab.click("Log")
  tab.press("r")
  expect tab.is_visible("Nothing has been harvested or lost yet.")
}

test "a clerk who looks the bunch over after X still rejects it" {
  tab = open_farm(farm_with([]))
  for key in ["1", "n", "x"] { tab.press(key) }
  wait(2s)
  tab.press("2")
  expect tab.texts(css("[aria-pressed=true]")) == ["North", "Too thick"]
  expect tab.texts(css(".fates dd")) == ["0", "1", "0", "0"]
}

test "keys mean the same however slowly they're pressed" {
  (keys, pressed, fates) = each(
    ("1 n x 2", "North, Too thick", "0 1 0 0"),
    ("1 n x 1 2 r", "South", "1 1 0 0"),
    ("2 r x 6 x 6", "South", "1 0 0 0"),
    ("1 n x r 2", "South", "2 0 0 0"),
    ("1 n r x 4 z", "North", "1 0 0 0"),
  )
  pause = each(0s, 2s, 10m)
  tab = open_farm(farm_with([]))
  for key in keys.split(' ') {
    tab.press(key)
    wait(pause)
  }

  expect tab.texts(css("[aria-pressed=true]")).join(", ") == pressed
  expect tab.texts(css(".fates dd")).join(" ") == fates
}

test "an X is forgotten once the clerk goes on by tapping" {
  tab = open_farm(farm_with([]))
  for key in ["1", "n", "x"] { tab.press(key) }
  tab.click("Red")
  tab.press("2")
  expect tab.texts(css("[aria-pressed=true]")) == ["South"]
  expect tab.texts(css(".fates dd")) == ["2", "0", "0", "0"]
}
