import ./helpers { aged, cycle_from, farm_with, north, now, south, today }

const four: List<Ribbon> = [:red, :blue, :white, :green]

test "the list moves on with its first week, and keeps its ticks" {
  schedule = Schedule(cycle_from(now, four))
  var draft = Draft(schedule, now, now)
  draft.tick(:white, false)
  draft.tick(:pink, true)
  draft.choose_first(schedule, now + 1, now)
  expect draft == Draft { first: now + 1, colors: [:blue, :green, :red, :pink] }
  draft.choose_first(schedule, none, now)
  expect draft == Draft { first: none, colors: [:red, :blue, :green, :pink] }
}

test "a list that was put in order by hand stays as it is" {
  schedule = Schedule(cycle_from(now, four))
  var draft = Draft(schedule, now, now)
  draft.colors.swap(0, 2)
  draft.choose_first(schedule, now + 1, now)
  expect draft == Draft { first: now + 1, colors: [:white, :blue, :red, :green] }
}

test "only bunches that still hang, in any field, count as recolored" {
  var farm = farm_with([(aged(north, 3), 10), (aged(south, 3), 5), (aged(north, 4), 100)])
  farm.report_loss(aged(north, 3), :wind, 2, today)
  cycle = cycle_from(now, four)
  expect preview(farm.schedule, farm.ledger(), now - 3, cycle).bunches_recolored == 13
}
