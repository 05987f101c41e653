import test_tabs { css, role }
import ../rules/ages { Ages }
import ../rules/closing
import ../rules/helpers { aged, now, shed_farm, south, today }
import ./pages { answer_with, click_each, fates, open_farm, week_aged }

with test_tabs

type Asker = tap | move | rejected_move | found_late | rejected_found_late

// Orange's button stands for 11 weeks, and Sur has more of it at 23, which is closed for Found
// late. That's of export age too if the ages have since been raised.
test "each choice of a week says what then becomes of the bunch, whatever asks" {
  asker = Asker.all[each(0..Asker.all.size)]
  (first, last) = each((9, 11), (0, 23), (12, 14))
  is_late = asker is :found_late | :rejected_found_late
  age = if is_late { 23 } else { each(23, 11) }
  var saved = shed_farm()
  saved.set_tagged(aged(south, 23), 2)
  if is_late { _ = closing.close(edit saved, [now - 23], today) }
  saved.change_ages(Ages { first, last }, now)

  tab = open_farm(saved)
  click_each(tab, [if asker is :move | :rejected_move { "Norte" } else { "Sur" }, "Orange"])
  if asker is :rejected_move | :rejected_found_late { tab.click("Scarred") }
  match asker {
    :tap => {}
    :move | :rejected_move => click_each(tab, ["Wrong field", role(:radio, "Sur"), "Move"])
    :found_late | :rejected_found_late => tab.click("Found late")
  }

  said = tab.texts(week_aged(age))[0]
  if is_late { tab.click(week_aged(age)) } else { answer_with(tab, age) }
  expect said.contains("Counts toward the order") == fates(tab).starts_with("1 ")
  if said.contains("Rejected") { expect tab.texts(css(".verdict > b")) == ["Rejected"] }
}
