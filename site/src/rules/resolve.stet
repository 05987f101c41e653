// Works out which weeks a ribbon's color could stand for.
import ./ages { Ages }
import ./journal { FieldId, Lot }
import ./ledger { Ledger }
import ./ribbons { Ribbon }
import ./schedule { Schedule }
import ./weeks { Week }

// A dropped color keeps its button at least until its last week is older than this.
const weeks_kept = 26

// A bunch can be found late until its ribbon is older than this.
const oldest_found_late = 26

// The week that each of the shed's buttons stands for, oldest first.
pub fn button_weeks(ledger: Ledger, schedule: Schedule, ages: Ages, now: Week) -> List<Week> {
  // No color is there twice, and none that has a button is left out.
  claim every week: Week {
    result.has(week) == (button_week(ledger, schedule, ages, schedule.ribbon_of(week), now) == week)
  }

  claim every i in 1..result.size { result[i - 1] < result[i] }

  Ribbon.all.filter_map(ribbon => button_week(ledger, schedule, ages, ribbon, now)).sorted()
}

// The week that this color's button stands for, or none if it has no button.
pub fn button_week(
  ledger: Ledger,
  schedule: Schedule,
  ages: Ages,
  ribbon: Ribbon,
  now: Week,
) -> Week? {
  claim result is none or result == likeliest_week(schedule, ages, ribbon, now)

  // Whatever has changed, fruit that could reach the shed has a button to be counted by.
  claim every lot: Lot {
    if schedule.ribbon_of(lot.week) == ribbon
        and now - lot.week >= ages.youngest_possible
        and (now - lot.week <= 26 or ledger.hanging(lot) > 0) {
      result is not none
    }
  }

  // So does a color that no later change leaves out, however old its weeks are.
  claim every week: Week {
    if schedule.ribbon_of(week) == ribbon
        and now - week >= ages.youngest_possible
        and schedule.changes.all(change => change.first <= week or change.cycle.has(ribbon)) {
      result is not none
    }
  }

  // A dropped color loses its button once its last week is over 26 weeks old and none of it hangs.
  claim if result is not none
      and schedule.changes.last() is some(latest)
      and not latest.cycle.has(ribbon) {
    (any week: Week { schedule.ribbon_of(week) == ribbon and now - week <= 26 }) or any lot: Lot {
      schedule.ribbon_of(lot.week) == ribbon and ledger.hanging(lot) > 0
    }
  }

  // With no changes, each color has one, at any date after the first weeks of 1970.
  claim every week: Week {
    if schedule.changes.is_empty()
        and now >= schedule.cycle_in(now).size()
        and schedule.ribbon_of(week) == ribbon {
      result is not none
    }
  }

  has_button = is_current(schedule, ages, ribbon, now) or ledger.lots.keys().any(lot => {
    ledger.hanging(lot) > 0
      and now - lot.week >= ages.youngest_possible
      and schedule.ribbon_of(lot.week) == ribbon
  })

  if has_button { likeliest_week(schedule, ages, ribbon, now) } else { none }
}

// Whether a color is in use, or was lately. One that's brought back after longer than that waits
// for a week that isn't ruled out, as a new one does.
fn is_current(schedule: Schedule, ages: Ages, ribbon: Ribbon, now: Week) -> Bool {
  latest = schedule.last_week_of(ribbon, now, age: ages.youngest_possible) else return false
  drop = schedule.changes.first_where(it => it.first > latest and not it.cycle.has(ribbon))
    else return true
  schedule.last_week_of(ribbon, drop.first, age: 1) is some(last) and now - last <= weeks_kept
}

// Of this color's weeks that aren't ruled out, the one that's nearest to cutting age.
fn likeliest_week(schedule: Schedule, ages: Ages, ribbon: Ribbon, now: Week) -> Week? {
  claim if result is some(week) {
    schedule.ribbon_of(week) == ribbon and now - week >= ages.youngest_possible
  }

  claim every other: Week {
    if schedule.ribbon_of(other) == ribbon and now - other >= ages.youngest_possible {
      result is some(week) and (week == other or is_likelier(now - week, now - other, ages))
    }
  }

  // An overage week only gets less likely with age, so just the latest can win.
  var best = schedule.last_week_of(ribbon, now, age: ages.last + 1)
  for candidate in now - ages.last..=now - ages.youngest_possible {
    week = Week.of(candidate) else continue
    if schedule.ribbon_of(week) != ribbon { continue }
    if best is some(older) {
      lead = off_middle(now - older, ages) - off_middle(now - week, ages)
      if lead < 0 or (lead == 0 and now - older > ages.last) { continue }
    }

    best = week
  }

  best
}

// In half weeks.
fn off_middle(age: Int, ages: Ages) -> Int { (2 * age - ages.first - ages.last).abs() }

// The age that's nearer the middle of the export ages is likelier. A tie goes to the overage week
// and not the one that's too young, but between two export ages it goes to the younger.
spec fn is_likelier(age: Int, other: Int, ages: Ages) -> Bool {
  distance = (2 * age - ages.first - ages.last).abs()
  other_distance = (2 * other - ages.first - ages.last).abs()
  if distance != other_distance { return distance < other_distance }
  if ages.first <= age <= ages.last { age < other } else { age > other }
}

// The weeks that a bunch could be from, oldest first, if it has the color of the lot `likeliest`.
//
// That lot is always among them, even when it's finished. Otherwise one overage bunch too many
// would be put down, unasked, to a younger week of its color.
pub fn possible_weeks(
  ledger: Ledger,
  schedule: Schedule,
  ages: Ages,
  likeliest: Lot,
  now: Week,
) -> List<Week> {
  claim every week: Week {
    result.has(week)
      == (week == likeliest.week
        or (schedule.ribbon_of(week) == schedule.ribbon_of(likeliest.week)
          and ledger.hanging(Lot { field: likeliest.field, week }) > 0
          and now - week >= ages.youngest_possible))
  }

  others = ledger.lots.keys().filter(lot => {
    lot.field == likeliest.field
      and lot.week != likeliest.week
      and schedule.ribbon_of(lot.week) == schedule.ribbon_of(likeliest.week)
      and now - lot.week >= ages.youngest_possible
      and ledger.hanging(lot) > 0
  })

  var found = others.map(lot => lot.week)
  found.push(likeliest.week)
  found.sorted()
}

// The closed weeks that a bunch could really be from, oldest first, if it was put down to the lot
// `counted`.
pub fn late_weeks(ledger: Ledger, schedule: Schedule, counted: Lot, now: Week) -> List<Week> {
  claim every week: Week {
    result.has(week)
      == (week != counted.week
        and schedule.ribbon_of(week) == schedule.ribbon_of(counted.week)
        and ledger.unfound(Lot { field: counted.field, week }) > 0
        and now - week <= 26)
  }

  claim every i in 1..result.size { result[i - 1] < result[i] }

  others = ledger.lots.keys().filter(lot => {
    lot.field == counted.field
      and lot.week != counted.week
      and now - lot.week <= oldest_found_late
      and schedule.ribbon_of(lot.week) == schedule.ribbon_of(counted.week)
      and ledger.unfound(lot) > 0
  })

  others.map(lot => lot.week).sorted()
}
