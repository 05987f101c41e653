import test_tabs { BrowserTab, css, wait }
import ../rules/helpers { aged, farm_with, north, south }
import ./pages { click_each, fates, open_farm }

with test_tabs

fn open_with_order(typed_boxes: Str, ratio: Str) -> BrowserTab {
  tab = open_farm(farm_with([
    (aged(north, 12), 9),
    (aged(south, 11), 2),
    (aged(north, 10), 8),
    (aged(north, 8), 50),
  ]))
  tab.click("Set order")
  tab.type("Boxes ordered", typed_boxes)
  tab.type("Boxes per bunch", ratio)
  tab.click("Save")
  tab
}

test "overage, young and rejected bunches don't count toward the order" {
  tab = open_with_order("10", "1.5")
  click_each(tab, [
    "North", "Silver", "Silver", "Silver", "Silver", "Scarred", "Lilac", "Lilac", "Teal",
  ])
  expect fates(tab) == "3 1 2 1"
  expect tab.texts(css(".progress")) == ["4 of 10 boxes"]
  expect tab.count(css(".box.loaded")) == 24 and tab.count(css(".box")) == 60
  expect tab.texts(css(".advice")) == ["4 bunches to go, at 1.50 boxes each. Oldest first:"]
  expect tab.texts(css(".plan li")) == ["Orange wk 51 South 2", "Silver wk 52 North 2"]
}

test "the order is filled by its last bunch, and Undo opens it again" {
  tab = open_with_order("3", "2")
  click_each(tab, ["North", "Silver", "Silver"])
  expect tab.texts(css(".advice")) == ["The order is filled. Tell the cutters to stop."]
  expect tab.texts(css(".progress")) == ["4 of 3 boxes"] and tab.count(css(".box.loaded")) == 60
  tab.click("Undo")
  expect tab.texts(css(".advice b")) == ["1 bunch to go"]
}

test "overage fruit isn't offered to make up a shortfall" {
  tab = open_with_order("15", "1")
  expect tab.texts(css(".plan li")) == ["Orange wk 51 South 2", "Silver wk 52 North 8"]
  expect tab.is_visible("The fields are 5 bunches short at export age.")
}

test "an order that makes no sense isn't saved" {
  (typed_boxes, ratio) = each(("", "1"), ("0", "1"), ("2.5", "1"), ("10", "0"), ("10", ""))
  tab = open_with_order(typed_boxes, ratio)
  tab.click("Cancel")
  expect tab.is_visible("Set order")
}

test "a new day starts with no order and no count" {
  tab = open_with_order("10", "1")
  click_each(tab, ["North", "Silver"])
  wait(15h)
  expect tab.texts(css(".progress")) == ["0 packed, with no order yet"]
}
