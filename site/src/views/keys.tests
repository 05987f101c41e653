import test_tabs { css, wait }
import ../rules/helpers { aged, farm_with, shed_farm, south, with_old_fruit }
import ./pages { answer_with, chosen_field, fates, open_farm }

with test_tabs

test "bunches are counted, rejected and undone from the keyboard" {
  tab = open_farm(farm_with([]), address: "/log")
  tab.click("Shed")
  for key in ["o", "2", "o", "s", "x", "4", "p", "z"] { tab.press(key) }
  expect fates(tab) == "1 1 0 0"
  expect tab.texts(css("[aria-pressed=true]")) == ["South", "Scarred"]
}

test "a held key counts once, and no key counts behind a question" {
  tab = open_farm(farm_with([(aged(south, 22), 1)]))
  tab.press("2")
  tab.key_down("o")
  tab.key_repeat("o")
  tab.key_up("o")
  for key in ["s", "o"] { tab.press(key) }
  tab.press("escape")
  expect fates(tab) == "1 0 0 0"
}

test "the keys count nothing on another screen" {
  tab = open_farm(farm_with([]))
  tab.press("2")
  tab.click("Log")
  tab.press("o")
  expect tab.is_visible("Nothing has been harvested or lost yet.")
}

test "a clerk who looks the bunch over after X still rejects it" {
  tab = open_farm(farm_with([]))
  for key in ["1", "s", "x"] { tab.press(key) }
  wait(2s)
  tab.press("2")
  expect tab.texts(css("[aria-pressed=true]")) == ["North", "Too thick"]
  expect fates(tab) == "0 1 0 0"
}

test "keys mean the same however slowly they're pressed" {
  (keys, pressed, counts) = each(
    ("1 s x 2", "North, Too thick", "0 1 0 0"),
    ("1 s x 1 2 o", "South", "1 1 0 0"),
    ("2 o x 6 x 6", "South", "1 0 0 0"),
    ("1 s x o 2", "South", "2 0 0 0"),
    ("1 s o x 4 z", "North", "1 0 0 0"),
  )
  pause = each(0s, 2s, 10m)
  tab = open_farm(farm_with([]))
  for key in keys.split(' ') {
    tab.press(key)
    wait(pause)
  }

  expect tab.texts(css("[aria-pressed=true]")).join(", ") == pressed
  expect fates(tab) == counts
}

test "an X is forgotten once the clerk goes on by tapping" {
  tab = open_farm(farm_with([]))
  for key in ["1", "s", "x"] { tab.press(key) }
  tab.click("Orange")
  tab.press("2")
  expect tab.texts(css("[aria-pressed=true]")) == ["South"]
  expect fates(tab) == "2 0 0 0"
}

test "each color has its own key" {
  tab = open_farm(farm_with([]))
  tab.press("1")
  for (key, color) in [
    ("w", "White"), ("b", "Blue"), ("r", "Red"), ("n", "Brown"), ("y", "Yellow"), ("k", "Black"),
    ("g", "Green"), ("l", "Lilac"), ("o", "Orange"), ("s", "Silver"), ("p", "Pink"), ("t", "Teal"),
  ] {
    tab.press(key)
    expect tab.texts(css(".verdict .tag"))[0].starts_with(color)
  }
}

test "keys that are typed under a question are dropped" {
  tab = open_farm(with_old_fruit(shed_farm()))
  for key in ["2", "o", "x", "4"] { tab.press(key) }
  answer_with(tab, 11)
  expect fates(tab) == "1 0 0 0"
  for key in ["x", "4"] { tab.press(key) }
  expect fates(tab) == "0 1 0 0"
}

test "the first nine fields have keys, and X then 7 chooses the seventh" {
  var saved = shed_farm()
  for number in 4..=10 { saved.add_field("Lote {number}") }
  tab = open_farm(saved)
  tab.click("Count by keyboard")
  expect tab.texts(css("dialog dt"))[..9] == saved.fields[..9].map(field => field.name)
  expect tab.texts(css("dialog dd"))[..9].join(" ") == "1 2 3 4 5 6 7 8 9"
  expect not tab.has_text(css("dialog"), "Lote 10")
  tab.click("Close")
  for key in ["1", "o", "x", "7"] { tab.press(key) }
  expect fates(tab) == "1 0 0 0" and chosen_field(tab) == "Lote 7"
}
