import ./helpers { cycle_from }

const four: List<Ribbon> = [:red, :blue, :white, :green]

test "a change leaves earlier weeks alone, and replaces later changes" {
  var schedule = Schedule(Cycle.usual())
  for first in [10, 12] { schedule.change(first, cycle_from(first, four)) }
  expect [9, 10, 11, 12].map(week => schedule.ribbon_of(week)) == [:silver, :red, :blue, :red]
  schedule.change(12, cycle_from(13, four))
  expect schedule.changes.map(it => it.first) == [10, 12]
  schedule.change(9, cycle_from(9, four))
  expect schedule.changes.map(it => it.first) == [9]
  schedule.change(none, Cycle.usual())
  expect schedule == Schedule(Cycle.usual())
}

test "going back to the colors that came before leaves no change" {
  var schedule = Schedule(Cycle.usual())
  schedule.change(10, cycle_from(10, four))
  schedule.change(10, Cycle.usual())
  expect schedule.changes.is_empty()
}
