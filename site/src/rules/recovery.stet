// How much of the closed ribbons' fruit each field brought in.
import ./farm { Field }
import ./journal { FieldId }
import ./ledger { Balance, Closings, Ledger }
import ./weeks { Week }

// The latest `count` closed ribbons by week of tagging, or all if there are fewer. Newest first.
pub fn latest_closed(closings: Closings, count: Size) -> List<Week> {
  claim result.size == min(count, closings.size)
  claim every week in result { closings.has(week) }
  claim every i in 1..result.size { result[i - 1] > result[i] }
  claim every week, _ in closings {
    result.has(week) or every covered in result { covered > week }
  }

  var weeks = closings.keys().sorted_by(week => -week)
  weeks.truncate(count)
  weeks
}

pub data Tally {
  tagged: Size = 0,
  harvested: Size = 0,
  reported_lost: Size = 0,
  unfound: Size = 0,
  excess: Size = 0,
  // The harvested again, but with no field's week counting for more than was tagged there.
  recovered: Size = 0,
}

// Adds up these ribbons in one field, or with none, in the whole farm.
pub fn Tally.of(ledger: Ledger, weeks: [Week], field: FieldId?) -> Tally {
  claim is_tally(result, ledger, weeks, field)

  // An excess can't hide a shortfall elsewhere: every unfound bunch is missing from the recovered.
  claim result.recovered + result.unfound <= result.tagged

  var tally = Tally {}
  for lot, balance in ledger.lots {
    if (field is none or field == lot.field) and weeks.has(lot.week) {
      tally.tagged += balance.tagged
      tally.harvested += balance.harvested
      tally.reported_lost += balance.lost
      tally.unfound += balance.unfound()
      tally.excess += balance.excess()
      tally.recovered += min(balance.harvested, balance.tagged)
    }
  }

  tally
}

spec fn is_tally(tally: Tally, ledger: Ledger, weeks: [Week], field: FieldId?) -> Bool {
  tally.tagged == total(ledger, weeks, field, it => it.tagged)
    and tally.harvested == total(ledger, weeks, field, it => it.harvested)
    and tally.reported_lost == total(ledger, weeks, field, it => it.lost)
    and tally.unfound == total(ledger, weeks, field, it => it.unfound())
    and tally.excess == total(ledger, weeks, field, it => it.excess())
    and tally.recovered == total(ledger, weeks, field, it => min(it.harvested, it.tagged))
}

spec fn total(ledger: Ledger, weeks: [Week], field: FieldId?, figure: fn(Balance) -> Int) -> Int {
  ledger.lots.entry_list().sum(it => {
    is_covered = (field is none or field == it.key.field) and weeks.has(it.key.week)
    if is_covered { figure(it.value) } else { 0 }
  })
}

// In tenths of a percent, rounded down.
pub fn Tally.recovery(self) -> Int? {
  claim (result is none) == (@tagged == 0)
  claim if result is some(tenths) {
    tenths * @tagged <= 1000 * @recovered < (tenths + 1) * @tagged
  }

  if @tagged == 0 { none } else { 1000 * @recovered / @tagged }
}

pub data Standing { field: Field, tally: Tally }

// Ties stay in the order of `fields`, and those with nothing tagged come last.
pub fn worst_first(fields: [Field], ledger: Ledger, weeks: [Week]) -> List<Standing> {
  claim is_permutation(result.map(it => it.field), fields)
  claim every it in result { is_tally(it.tally, ledger, weeks, it.field.id) }
  claim every i in 1..result.size {
    if result[i].tally.recovery() is some(later) {
      result[i - 1].tally.recovery() is some(earlier) and earlier <= later
    }
  }

  fields
    .map(field => Standing { field, tally: Tally.of(ledger, weeks, field.id) })
    .sorted_by(it => it.tally.recovery() else Int.max_value())
}
