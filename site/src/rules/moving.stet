// Moving the latest bunches to the field that they really came from.
import time { Date }
import ./ages { Ages }
import ./arrivals { arrived_on, rejected_on }
import ./farm { Farm }
import ./journal { FieldId, Journal, Line, Lot }
import ./ledger { Ledger, harvested_from, lost_from, tagged_in }
import ./order { exported_on }
import ./resolve { button_week, possible_weeks }
import ./shed { last_bunch }
import ./weeks { Week, week_of }

// The latest bunches that came in a row from one field, oldest first. Their lines' counts tell two
// runs apart when one more bunch has only pushed its like out of Undo's reach.
pub data Run { bunches: List<Line>, on_their_lines: List<u32> }

pub fn latest_run(farm: Farm, today: Date) -> Run {
  spec start = farm.recent.size - result.bunches.size
  claim start >= 0 and result.bunches == farm.recent[start..]
  claim result.bunches.last() == last_bunch(farm, today)

  // It stops only at a bunch that doesn't belong, or where Undo does.
  claim if last_bunch(farm, today) is some(last) {
    result.bunches.all(bunch => came_from(bunch, last.lot.field, today))
      and (start == 0 or not came_from(farm.recent[start - 1], last.lot.field, today))
  }

  last = last_bunch(farm, today) else return Run { bunches: [], on_their_lines: [] }
  other = farm.recent.find_last_where(line => {
    line.lot.field != last.lot.field or line.day != today or not line.event.is_harvest()
  })

  bunches = farm.recent[(other.map(position => position + 1) else 0)..]
  Run { bunches, on_their_lines: bunches.map(line => farm.journal.bunches(line)) }
}

spec fn came_from(line: Line, field: FieldId, today: Date) -> Bool {
  line.lot.field == field and line.day == today and line.event is :passed | :rejected(_)
}

// The clerk saw this run, and wants its latest `count` bunches moved to the field `to`.
pub data Move {
  seen: Run,
  count: Size,
  to: FieldId,
  // The weeks that the clerk has given so far, by each bunch's place among those that move.
  answers: Map<Int, Week> = Map(),
} where 1 <= count <= seen.bunches.size

pub fn Move.bunches(self) -> [Line] { @seen.bunches[@seen.bunches.size - @count..] }

// Each bunch as it would be counted in the right field. Its week is the one that the clerk gave, or
// else the one that it had.
fn Move.arrivals(self) -> List<Line> {
  claim result.size == @count
  claim every index in 0..@count {
    bunch = @bunches()[index]
    result[index] == Line {
      day: bunch.day,
      event: bunch.event,
      lot: Lot { field: @to, week: @answers.get(index) else bunch.lot.week },
    }
  }

  List.filled_by(@count, index => {
    bunch = @bunches()[index]
    Line { ..bunch, lot: Lot { field: @to, week: @answers.get(index) else bunch.lot.week } }
  })
}

// The first bunches' weeks are `settled`, and the next could be from any that's `possible`.
pub data Unsettled { settled: List<Week>, possible: List<Week> }

// A move is refused if the run or the right field is no longer as the clerk saw it.
pub type Outcome = moved | which_week(Unsettled) | refused

// Moves all of the bunches, or none while one's week is in doubt.
pub fn move_bunches(edit farm: Farm, move: Move, today: Date) -> Outcome {
  claim if old farm.is_sound() { farm.is_sound() }
  claim identical(farm, Farm { ..old farm, journal: farm.journal, recent: farm.recent })
  claim if result is not :moved { identical(farm, old farm) }

  // A move never changes how many bunches reached the shed on a day, or how many were rejected.
  claim has_same_arrivals(farm.journal, old farm.journal)

  // It changes no other field's account, and no tagging or reported loss.
  spec from = move.bunches()[0].lot.field
  claim differs_in_harvests_of(farm.journal, old farm.journal, from, move.to)

  // It goes ahead only with what the clerk saw. Then just a backup that was edited by hand, or an
  // answer of another color, gets it refused, and an excess never does.
  spec is_as_seen =
    latest_run(old farm, today) == move.seen and (old farm).has_field(move.to) and from != move.to
  spec arriving = move.arrivals()
  spec keeps_colors = every index in 0..move.count {
    (old farm).schedule.ribbon_of(arriving[index].lot.week)
      == (old farm).schedule.ribbon_of(move.bunches()[index].lot.week)
  }

  claim if not (is_as_seen and keeps_colors) { result is :refused }
  claim if is_as_seen and keeps_colors and has_all(old farm.journal, move.bunches()) {
    result is not :refused
  }

  // Just those bunches leave, and each takes its own place again, in the right field.
  spec kept = old farm.recent.size - move.count
  claim if result is :moved {
    farm.recent == (old farm).recent[..kept] + arriving
      and has_swapped(farm.journal, old farm.journal, move.bunches(), arriving)
  }

  // Nothing moves while a bunch's week is in doubt, and only then is the clerk asked.
  spec doubt = first_doubt(old farm, (old farm).ledger(), arriving, move.answers, week_of(today))
  claim if result is :moved { doubt is none }
  claim if result is :which_week(asked) { doubt == asked }

  // Only the clerk's answer can add a bunch to the order, or take one off it.
  claim if move.answers.is_empty() { has_same_exports(farm.journal, old farm.journal) }

  if latest_run(farm, today) != move.seen or not farm.has_field(move.to) { return :refused }
  if move.bunches()[0].lot.field == move.to { return :refused }
  arrivals = move.arrivals()

  // Another tab may have changed the colors since the clerk answered.
  for index, bunch in move.bunches() {
    if farm.schedule.ribbon_of(arrivals[index].lot.week)
        != farm.schedule.ribbon_of(bunch.lot.week) {
      return :refused
    }
  }

  if first_doubt(farm, farm.ledger(), arrivals, move.answers, week_of(today)) is some(unsettled) {
    return :which_week(unsettled)
  }

  farm.journal = swapped(farm.journal, move.bunches(), arrivals) else return :refused
  farm.recent = farm.recent[..farm.recent.size - move.count] + arrivals
  :moved
}

spec fn has_same_arrivals(later: Journal, earlier: Journal) -> Bool {
  every day: Date {
    arrived_on(day, later) == arrived_on(day, earlier)
      and rejected_on(day, later) == rejected_on(day, earlier)
  }
}

spec fn has_same_exports(later: Journal, earlier: Journal) -> Bool {
  every day: Date {
    every ages: Ages {
      exported_on(day, later, ages) == exported_on(day, earlier, ages)
    }
  }
}

spec fn differs_in_harvests_of(
  later: Journal,
  earlier: Journal,
  one: FieldId,
  other: FieldId,
) -> Bool {
  every lot: Lot {
    tagged_in(later, lot) == tagged_in(earlier, lot)
      and lost_from(later, lot) == lost_from(earlier, lot)
      and (lot.field == one
        or lot.field == other
        or harvested_from(later, lot) == harvested_from(earlier, lot))
  }
}

spec fn has_only_new_harvests_of(later: Journal, earlier: Journal, field: FieldId) -> Bool {
  every line, _ in later.lines {
    earlier.lines.has(line) or (line.lot.field == field and line.event is :passed | :rejected(_))
  }
}

spec fn has_all(journal: Journal, bunches: [Line]) -> Bool {
  every line: Line { bunches.count(it => it == line) <= journal.bunches(line) }
}

// These bunches have gone and those have come, and no line has changed otherwise.
spec fn has_swapped(later: Journal, earlier: Journal, gone: [Line], come: [Line]) -> Bool {
  every line: Line {
    later.bunches(line) + gone.count(it => it == line)
      == earlier.bunches(line) + come.count(it => it == line)
  }
}

// The first of these bunches that has no answer, and could be from another week than it has.
fn first_doubt(
  farm: Farm,
  accounts: Ledger,
  arrivals: [Line],
  answers: Map<Int, Week>,
  now: Week,
) -> Unsettled? {
  // Every bunch before the one that's asked about, or with none, every bunch, has just one week.
  spec asked_at = result?.settled.size else arrivals.size
  claim asked_at <= arrivals.size and every index in 0..asked_at {
    answers.has(index) or every week: Week {
      if could_be(farm, accounts, arrivals[index].lot, arrivals[..index], week, now) {
        week == arrivals[index].lot.week
      }
    }
  }

  // A question offers just the weeks that the bunch could be from, and one is not its own.
  claim if result is some(asked) {
    asked_at < arrivals.size
      and not answers.has(asked_at)
      and asked.possible.any(week => week != arrivals[asked_at].lot.week)
      and every week: Week {
        asked.possible.has(week)
          == could_be(farm, accounts, arrivals[asked_at].lot, arrivals[..asked_at], week, now)
      }
  }

  for index, arrival in arrivals {
    if answers.has(index) { continue }
    possible = weeks_on_arrival(farm, accounts, arrival.lot, arrivals[..index], now)
    if possible.any(week => week != arrival.lot.week) {
      return Unsettled { settled: arrivals[..index].map(it => it.lot.week), possible }
    }
  }

  none
}

// The week is the lot's own or its button's. Or it has that color, isn't ruled out as too young,
// and is still unfinished in that field once the bunches `ahead` have arrived.
spec fn could_be(
  farm: Farm,
  accounts: Ledger,
  lot: Lot,
  ahead: [Line],
  week: Week,
  now: Week,
) -> Bool {
  ribbon = farm.schedule.ribbon_of(lot.week)
  week == lot.week
    or week == button_week(accounts, farm.schedule, farm.ages, ribbon, now)
    or (farm.schedule.ribbon_of(week) == ribbon
      and now - week >= farm.ages.youngest_possible
      and accounts.hanging(Lot { field: lot.field, week }) > ahead.count(it => it.lot.week == week))
}

// The weeks that a bunch could be from, oldest first, if it's moved to this lot. They're the ones
// that a tap would offer there, and the one that it has, since the clerk may have chosen that by
// the look of the fruit.
fn weeks_on_arrival(
  farm: Farm,
  accounts: Ledger,
  lot: Lot,
  ahead: [Line],
  now: Week,
) -> List<Week> {
  claim every week: Week {
    result.has(week) == could_be(farm, accounts, lot, ahead, week, now)
  }

  ribbon = farm.schedule.ribbon_of(lot.week)
  likeliest = button_week(accounts, farm.schedule, farm.ages, ribbon, now) else lot.week
  var weeks =
    possible_weeks(accounts, farm.schedule, farm.ages, Lot { ..lot, week: likeliest }, now)
  weeks.retain(week => {
    week == likeliest
      or accounts.hanging(Lot { ..lot, week }) > ahead.count(it => it.lot.week == week)
  })

  if not weeks.has(lot.week) { weeks.push(lot.week) }
  weeks.sorted()
}

// The journal with each bunch that's `gone` replaced by the one that has `come` in its place. It's
// none if the journal hasn't got them all, since a backup that was edited by hand could list others
// as recent.
fn swapped(journal: Journal, gone: [Line], come: [Line]) -> Journal? {
  proved require come.size == gone.size and gone.size > 0
  spec from = gone[0].lot.field
  spec to = come[0].lot.field
  proved require every index in 0..gone.size {
    gone[index].lot.field == from
      and gone[index].event is :passed | :rejected(_)
      and come[index] == Line { ..gone[index], lot: Lot { field: to, week: come[index].lot.week } }
  }

  claim if result is none { not has_all(journal, gone) }
  claim if result is some(later) {
    has_swapped(later, journal, gone, come)
      and has_same_arrivals(later, journal)
      and differs_in_harvests_of(later, journal, from, to)
      and has_only_new_harvests_of(later, journal, to)
  }

  spec keeps_weeks = every index in 0..gone.size { come[index].lot.week == gone[index].lot.week }
  claim if keeps_weeks and result is some(later) { has_same_exports(later, journal) }

  var later = copy journal
  for index, bunch in gone {
    invariant has_swapped(later, journal, gone[..index], come[..index])
    invariant has_same_arrivals(later, journal)
    invariant differs_in_harvests_of(later, journal, from, to)
    invariant has_only_new_harvests_of(later, journal, to)
    invariant if keeps_weeks { has_same_exports(later, journal) }

    if not later.take_back(bunch, 1) { return none }
    later.add(come[index], 1)
  }

  later
}
