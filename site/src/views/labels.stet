// How weeks and their ribbons are named, on every screen.
import locale
import ../rules/ribbons { Ribbon }
import ../rules/weeks { Week, monday_of, number_of }
import ../state/store

pub fn ribbon_of(week: Week) -> Ribbon { store.farm.schedule.ribbon_of(week) }

pub fn ribbon_text(week: Week) -> Text {
  "{ribbon_of(week).label}, week {number_of(week)}, from {locale.date(monday_of(week))}"
}

pub fn ribbons_text(count: Int) -> Text { count.with_noun("ribbon", "ribbons") }

pub fn weeks_text(count: Int) -> Text { count.with_noun("week", "weeks") }

pub fn bunches_text(count: Int) -> Text { count.with_noun("bunch", "bunches") }

// What a week's bunches are called while no record accounts for them.
pub fn left_word(week: Week) -> Text {
  if store.farm.closings.has(week) { "unfound" } else { "hanging" }
}

// A snip of a week's ribbon, with its color in words for those who can't tell them apart.
pub view RibbonTag(week: Week) {
  <span class="tag" data-ribbon={ribbon_of(week).name}>
    <span>"{ribbon_of(week).label} " <small>"wk {number_of(week)}"</small></span>
  </span>
}

// It draws nothing for a week that's open.
pub view ClosedNotice(week: Week) {
  if store.farm.closings.get(week) is some(day) {
    <p class="alert primary closed">
      "Week {number_of(week)} was closed on {locale.date(day)}, so what would hang there is unfound."
    </p>
  }
}
