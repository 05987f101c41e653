// Works out which weeks a ribbon's color could stand for.
import ./ages { Ages }
import ./journal { FieldId, Lot }
import ./ledger { Ledger }
import ./ribbons { Cycle }
import ./weeks { Week }

// For each color, the one of its weeks that's nearest to cutting age, oldest first. Together they
// make one turn of the cycle, with the export ages in its middle.
pub fn likeliest_weeks(cycle: Cycle, ages: Ages, now: Week) -> List<Week> {
  spare_colors = cycle.size() - (ages.last - ages.first + 1)
  youngest = max(ages.first - spare_colors / 2, ages.possible)
  oldest = youngest + cycle.size() - 1
  List.filled_by(cycle.size(), i => now - oldest + i).filter_map(week => Week.of(week))
}

// The weeks that a bunch could be from, oldest first, if it has the color of the lot `likeliest`.
//
// That lot is always among them, even when it's finished. Otherwise one overage bunch too many
// would be put down, unasked, to a younger week of its color.
pub fn possible_weeks(
  ledger: Ledger,
  cycle: Cycle,
  ages: Ages,
  likeliest: Lot,
  now: Week,
) -> List<Week> {
  claim every week: Week {
    result.has(week)
      == (week == likeliest.week
        or (cycle.ribbon_of(week) == cycle.ribbon_of(likeliest.week)
          and ledger.hanging(Lot { field: likeliest.field, week }) > 0
          and now - week >= ages.possible))
  }

  others = ledger.lots.keys().filter(lot => {
    lot.field == likeliest.field
      and lot.week != likeliest.week
      and cycle.ribbon_of(lot.week) == cycle.ribbon_of(likeliest.week)
      and now - lot.week >= ages.possible
      and ledger.hanging(lot) > 0
  })

  var found = others.map(lot => lot.week)
  found.push(likeliest.week)
  found.sorted()
}
