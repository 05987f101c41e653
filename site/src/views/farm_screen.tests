import test_tabs { BrowserTab, css, role }
import ../rules/helpers { aged, farm_with, north }
import ./pages { click_each, fates, open_farm }

with test_tabs

fn open_settings() -> BrowserTab {
  open_farm(farm_with([(aged(north, 11), 9), (aged(north, 3), 9)]), address: "/farm")
}

test "fields are added, renamed and removed" {
  tab = open_settings()
  tab.type("New field", "north")
  tab.click("Add field")
  expect tab.texts(role(:alert)) == ["Another field already has that name."]
  tab.type("New field", "East")
  click_each(tab, ["Add field", "Remove South", "Rename North"])
  tab.type("Name", "Upper")
  tab.click("Save")
  expect tab.is_visible("Remove East") and not tab.is_visible("Remove Upper")
  click_each(tab, ["Shed", "Upper"])
  expect tab.texts(css(".fields button")) == ["Upper", "East"] and tab.is_visible("9 hanging")
}

test "a lower age limit takes today's bunches out of the order" {
  tab = open_settings()
  click_each(tab, ["Shed", "North", "Orange", "Farm", "Change ages"])
  expect tab.has_text(css("dialog"), "A change of ages applies to today's bunches too")
  tab.type("Oldest for export", "8")
  tab.click("Save")
  expect tab.texts(role(:alert)) == ["The youngest age can't be above the oldest."]
  tab.type("Oldest for export", "10")
  click_each(tab, ["Save", "Shed"])
  expect fates(tab) == "0 0 1 0"
}

test "with eight colors, a young week is asked about until it's ruled out" {
  tab = open_settings()
  tab.click("Change colors")
  tab.type("First week", "Every week")
  for color in ["Red", "Brown", "Yellow", "Black"] { tab.click(role(:checkbox, color)) }
  click_each(tab, ["Save", "Shed", "North", "White"])
  expect tab.texts(css(".choice b")) == ["11 weeks old", "3 weeks old"]

  tab.press("escape")
  click_each(tab, ["Farm", "Change ages"])
  tab.type("Rule out fruit under", "10")
  tab.click("Save")
  expect tab.texts(role(:alert)) == ["Fruit of export age can't be ruled out."]
  tab.type("Rule out fruit under", "6")
  click_each(tab, ["Save", "Shed", "White"])
  expect tab.is_visible("North, 11 weeks old")
}
