// Works out which weeks a ribbon's color could stand for.
import ./ages { Ages }
import ./journal { FieldId, Lot }
import ./ledger { Ledger }
import ./ribbons { Cycle }
import ./weeks { Week }

// For each color, the one of its weeks that's nearest to cutting age, oldest first. Together they
// make one turn of the cycle, with the export ages in its middle.
pub fn likeliest_weeks(cycle: Cycle, ages: Ages, now: Week) -> List<Week> {
  // Each is likelier than any other week of its color, among those that aren't ruled out.
  claim every week in result { now - week >= ages.possible }
  claim every week in result {
    every other: Week {
      if other != week
          and cycle.ribbon_of(other) == cycle.ribbon_of(week)
          and now - other >= ages.possible {
        is_likelier(now - week, now - other, ages)
      }
    }
  }

  claim every i in 1..result.size { result[i - 1] < result[i] }

  // No color is there twice, and none is left out, at any date after the first weeks of 1970.
  claim every one in result {
    every other in result {
      one == other or cycle.ribbon_of(one) != cycle.ribbon_of(other)
    }
  }

  claim if now >= cycle.size() {
    every week: Week {
      any found in result { cycle.ribbon_of(found) == cycle.ribbon_of(week) }
    }
  }

  spare_colors = cycle.size() - (ages.last - ages.first + 1)
  youngest = max(ages.first - spare_colors / 2, ages.possible)
  oldest = youngest + cycle.size() - 1
  turn = List.filled_by(cycle.size(), i => now - oldest + i)
  prove every week: Week {
    cycle.ribbon_of(turn[(week - turn[0]).floor_mod(cycle.size())]) == cycle.ribbon_of(week)
  }

  turn.filter_map(week => Week.of(week))
}

// The age that's nearer the middle of the export ages is likelier. A tie goes to the overage week
// and not the one that's too young, but between two export ages it goes to the younger.
spec fn is_likelier(age: Int, other: Int, ages: Ages) -> Bool {
  distance = (2 * age - ages.first - ages.last).abs()
  other_distance = (2 * other - ages.first - ages.last).abs()
  if distance != other_distance { return distance < other_distance }
  if ages.first <= age <= ages.last { age < other } else { age > other }
}

// The weeks that a bunch could be from, oldest first, if it has the color of the lot `likeliest`.
//
// That lot is always among them, even when it's finished. Otherwise one overage bunch too many
// would be put down, unasked, to a younger week of its color.
pub fn possible_weeks(
  ledger: Ledger,
  cycle: Cycle,
  ages: Ages,
  likeliest: Lot,
  now: Week,
) -> List<Week> {
  claim every week: Week {
    result.has(week)
      == (week == likeliest.week
        or (cycle.ribbon_of(week) == cycle.ribbon_of(likeliest.week)
          and ledger.hanging(Lot { field: likeliest.field, week }) > 0
          and now - week >= ages.possible))
  }

  others = ledger.lots.keys().filter(lot => {
    lot.field == likeliest.field
      and lot.week != likeliest.week
      and cycle.ribbon_of(lot.week) == cycle.ribbon_of(likeliest.week)
      and now - lot.week >= ages.possible
      and ledger.hanging(lot) > 0
  })

  var found = others.map(lot => lot.week)
  found.push(likeliest.week)
  found.sorted()
}
