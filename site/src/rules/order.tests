import ./helpers { aged, journal_of, line_for, north, south, today }

test "each of the day's bunches has one fate" {
  journal = journal_of([
    (line_for(aged(north, 8), :passed), 1),
    (line_for(aged(north, 9), :passed), 2),
    (line_for(aged(south, 11), :passed), 4),
    (line_for(aged(north, 12), :passed), 8),
    (line_for(aged(north, 10), :rejected(:thin)), 16),
    (line_for(aged(north, 12), :rejected(:ripening)), 32),
    (line_for(aged(north, 10), :passed, days_ago: 1), 64),
    (line_for(aged(north, 10), :lost(:wind)), 128),
    (line_for(aged(north, 0), :tagged), 256),
  ])

  expect Fate.all.map(fate => count_on(today, fate, journal, Ages {})) == [6, 48, 8, 1]
}

test "a lot that's for export on Sunday is overage on Monday" {
  expect fate_of(line_for(aged(north, 12), :passed, days_ago: 1), Ages {}) == :for_export
  expect fate_of(line_for(aged(north, 12), :passed), Ages {}) == :overage
}

test "boxes round down, and the bunches that they need round up" {
  expect boxes_from(7, 1.25) == 8
  expect bunches_for(9, 1.25) == 8 and bunches_for(10, 1.25) == 8
}
