import ./helpers { date }

test "a week runs from Monday to Sunday" {
  week = week_of(date("2027-03-01"))
  expect week_of(date("2027-02-28")) == week - 1
  expect week_of(date("2027-03-07")) == week
  expect week_of(date("2027-03-08")) == week + 1
}

test "weeks count on through a year that has 53" {
  week = week_of(date("2026-12-31"))
  expect [number_of(week - 1), number_of(week), number_of(week + 1)] == [52, 53, 1]
}

test "a day's week begins on its Monday" (day: Date) {
  expect monday_of(week_of(day)) == day.monday()
}
