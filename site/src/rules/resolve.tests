import ./helpers { aged, cycle_from, journal_of, line_for, north, now, south, today }
import ./journal { Journal }
import ./ribbons { Cycle }

// The ages that a bunch from the north field could have, if its color's likeliest age is this.
fn ages_for(likeliest: Int, hanging: [Lot], ages: Ages = Ages {}) -> List<Int> {
  ledger = Ledger(journal_of(hanging.map(lot => (line_for(lot, :tagged), u32(5)))), Map())
  possible_weeks(ledger, Schedule(Cycle.usual()), ages, aged(north, likeliest), now)
    .map(week => now - week)
}

// The buttons of a farm that has never changed its colors, and has nothing hanging.
fn likeliest_weeks(cycle: Cycle, ages: Ages) -> List<Week> {
  button_weeks(Ledger(Journal(), Map()), Schedule(cycle), ages, now)
}

test "the likeliest weeks lie on both sides of the export ages" {
  found = likeliest_weeks(Cycle.usual(), Ages {}).map(week => now - week)
  expect found == [16, 15, 14, 13, 12, 11, 10, 9, 8, 7, 6, 5]
}

fn likeliest_ages(colors: Int, ages: Ages) -> List<Int> {
  cycle = Cycle.starting(now, Cycle.usual().from(0)[..colors]) else panic("that's a cycle")
  likeliest_weeks(cycle, ages).map(week => now - week)
}

test likeliest_ages {
  5, Ages {}                       => [12, 11, 10, 9, 8]
  4, Ages { first: 12, last: 13 }  => [14, 13, 12, 11]

  // Here 14 ties with 6, and then 9 ties with 13.
  8, Ages {}                       => [14, 13, 12, 11, 10, 9, 8, 7]
  4, Ages { first: 9, last: 13 }   => [12, 11, 10, 9]

  // A color whose nearest week is ruled out, or is still to come, stands for the one before.
  8, Ages { youngest_possible: 9 } => [16, 15, 14, 13, 12, 11, 10, 9]
  5, Ages { first: 1, last: 1 }    => [4, 3, 2, 1, 0]
}

test "each color has just one likeliest week, which is old enough" (ages: Ages) {
  colors = Cycle.usual().from(0)[..each(4, 7, 12)]
  cycle = Cycle.starting(now, colors) else panic("that's a cycle")
  found = likeliest_weeks(cycle, ages)
  expect colors.all(color => found.count(week => cycle.ribbon_of(week) == color) == 1)
  expect found.all(week => now - week >= ages.youngest_possible)
}

test "other colors and other fields don't make a color doubtful" {
  expect ages_for(10, [aged(north, 10), aged(north, 11), aged(south, 22)]) == [10]
}

test "every unfinished week of the color is possible" {
  expect ages_for(13, [aged(north, 1), aged(north, 25), aged(north, 13)]) == [25, 13, 1]
}

test "a finished overage week stays possible beside a young one" {
  expect ages_for(13, [aged(north, 1)]) == [13, 1]
  expect ages_for(13, []) == [13]
}

test "a week that's ruled out as too young, or is still to come, isn't possible" {
  expect ages_for(13, [aged(north, 1)], ages: Ages { youngest_possible: 1 }) == [13, 1]
  expect ages_for(13, [aged(north, 1)], ages: Ages { youngest_possible: 2 }) == [13]
  expect ages_for(10, [aged(north, -2)]) == [10]
}

test "a bunch can be found late in its field's other closed weeks of its color, up to 26 weeks old" {
  four = Schedule(cycle_from(now, [:red, :blue, :white, :green]))
  lots = [10, 26, 14, 30, 18, 15].map(age => aged(north, age)) + [aged(south, 22)]
  journal = journal_of(lots.map(lot => (line_for(lot, :tagged), u32(5))))
  closings = Map.of([10, 14, 15, 22, 26, 30], age => (Week(now - age), today))
  ledger = Ledger(journal, closings)
  expect late_weeks(ledger, four, aged(north, 10), now) == [now - 26, now - 14]
  expect late_weeks(ledger, four, aged(north, 10), now + 1) == [now - 14]
}

// Green's weeks were 41 weeks ago, and every twelfth before that, until it was dropped.
fn green_button(brought_back: Int, ages: Ages = Ages {}, hanging: [Lot] = []) -> Int? {
  var schedule = Schedule(cycle_from(now - 41 - 6, Ribbon.all))
  schedule.change(now - 40, cycle_from(now, [:red, :blue, :white, :pink]))
  schedule.change(now - 1, cycle_from(now - brought_back, [:green, :red, :blue, :white]))
  ledger = Ledger(journal_of(hanging.map(lot => (line_for(lot, :tagged), u32(5)))), Map())
  now - try button_week(ledger, schedule, ages, :green, now)
}

test "a color that's brought back waits for a week that has begun and isn't ruled out" {
  expect green_button(-1) is none
  expect green_button(0) == 0
  expect green_button(0, ages: Ages { youngest_possible: 1 }, hanging: [aged(north, 0)]) is none
  expect green_button(-1, hanging: [aged(south, 53)]) == 41
}
