import ./helpers { aged, journal_of, line_for, north }

const passed = line_for(aged(north, 10), :passed)
const scarred = line_for(aged(north, 10), :rejected(:scarred))

test "bunches with the same story share a line" {
  journal = journal_of([(passed, 1), (scarred, 1), (passed, 2)])
  expect journal.lines.size == 2 and journal.bunches(passed) == 3
  expect journal.total(line => line.event.is_harvest()) == 4
}

test "no more can be taken back than was recorded" {
  var journal = journal_of([(passed, 3)])
  expect not journal.take_back(passed, 4)
  expect not journal.take_back(scarred, 1)
  expect journal.take_back(passed, 3)
  expect journal.lines.is_empty()
}

test "a line's age is the age on its own day" {
  expect passed.age() == 10
  expect line_for(aged(north, 10), :passed, days_ago: 1).age() == 9
}
