// Closing a ribbon, which is one week's tagging in every field, and reopening it.
import time { Date }
import ./farm { Farm }
import ./ledger { Ledger }
import ./weeks { Week, week_of }

spec fn can_close(farm: Farm, week: Week, now: Week) -> Bool {
  now - week > farm.ages.last
    and not farm.closings.has(week)
    and any line, _ in farm.journal.lines { line.lot.week == week }
}

// The overage weeks that have records, and are still open.
pub fn closable_weeks(farm: Farm, now: Week) -> Set<Week> {
  claim every week: Week { result.has(week) == can_close(farm, week, now) }

  var found = Set<Week>()
  for line, _ in farm.journal.lines {
    week = line.lot.week
    if now - week > farm.ages.last and not farm.closings.has(week) { found.add(week) }
  }

  found
}

// How many bunches hang in these ribbons, in all the fields.
pub fn hanging_in(ledger: Ledger, weeks: [Week]) -> Int {
  claim result == ledger.lots.entry_list()
    .sum(it => if weeks.has(it.key.week) { it.value.hanging() } else { 0 })

  var count = 0
  for lot, balance in ledger.lots {
    if weeks.has(lot.week) { count += balance.hanging() }
  }

  count
}

// Closes those of these weeks that can be closed, which another tab may have changed since they
// were asked about. Returns whether that was all of them.
pub fn close(edit farm: Farm, weeks: [Week], today: Date) -> Bool {
  // A ribbon that's already closed keeps its day.
  claim every week: Week {
    if weeks.has(week) and can_close(old farm, week, week_of(today)) {
      farm.closings.get(week) == today
    } else {
      farm.closings.get(week) == (old farm).closings.get(week)
    }
  }

  // Fruit that could still be exported is never given up, and no record changes.
  claim every week: Week {
    if week_of(today) - week <= farm.ages.last {
      farm.closings.has(week) == (old farm).closings.has(week)
    }
  }

  claim identical(farm, Farm { ..old farm, closings: farm.closings })

  closable = closable_weeks(farm, week_of(today))
  for week in weeks {
    if closable.has(week) { farm.closings[week] = today }
  }

  weeks.all(week => farm.closings.has(week))
}

// The ledger is worked out from the journal and the closings alone, so no trace is left.
pub fn reopen(edit farm: Farm, week: Week) {
  claim not farm.closings.has(week)
  claim every other: Week {
    other == week or farm.closings.get(other) == (old farm).closings.get(other)
  }

  claim identical(farm, Farm { ..old farm, closings: farm.closings })

  _ = farm.closings.swap_remove(week)
}
