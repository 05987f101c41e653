const four: List<Ribbon> = [:red, :blue, :white, :green]

test "the colors repeat, both forward and back" {
  cycle = Cycle.starting(101, four) else panic("that's a cycle")
  expect [100, 101, 102, 105].map(week => cycle.ribbon_of(week)) == [:green, :red, :blue, :red]
}

test "a cycle reads back from the week that it was set in" (week: Week) {
  expect Cycle.starting(week, four)?.from(week) == four
}

test "a cycle needs four colors, all different" {
  expect Cycle.starting(0, []) is none
  expect Cycle.starting(0, [:red, :blue, :white]) is none
  expect Cycle.starting(0, [:red, :blue, :white, :red]) is none
}
