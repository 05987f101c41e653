import test_tabs { css }
import ../rules/helpers { farm_with }
import ./pages { click_each, open_farm }

test "the cable carries each bunch with its own ribbon and fate" with test_tabs {
  tab = open_farm(farm_with([]))
  click_each(tab, ["North", "Orange", "Scarred", "Lilac", "Silver", "Pink", "Undo"])
  expect tab.count(css(".hook")) == 3
  expect tab.texts(css(".hook text")) == ["For export", "Overage", "Rejected"]
  expect tab.attribute(css(".newest [data-ribbon]"), "data-ribbon") == "silver"
  expect tab.attribute(css(".hook .overage"), "data-ribbon") == "lilac"
}
