// Moving the latest bunches to the field that they really came from.
import time { Date }
import ./farm { Farm }
import ./journal { FieldId, Line, Lot }
import ./ledger { Ledger }
import ./resolve { button_week, possible_weeks }
import ./shed { last_bunch }
import ./weeks { Week, week_of }

// The latest bunches that came in a row from one field, oldest first. Their lines' counts tell two
// runs apart when one more bunch has only pushed its like out of Undo's reach.
pub data Run { bunches: List<Line>, on_their_lines: List<u32> }

pub fn latest_run(farm: Farm, today: Date) -> Run {
  last = last_bunch(farm, today) else return Run { bunches: [], on_their_lines: [] }
  other = farm.recent.find_last_where(line => {
    line.lot.field != last.lot.field or line.day != today or not line.event.is_harvest()
  })

  bunches = farm.recent[(other.map(position => position + 1) else 0)..]
  Run { bunches, on_their_lines: bunches.map(line => farm.journal.bunches(line)) }
}

// The clerk saw this run, and wants its latest `count` bunches moved to the field `to`.
pub data Move {
  seen: Run,
  count: Size,
  to: FieldId,
  // The weeks that the clerk has given so far, by each bunch's place among those that move.
  answers: Map<Int, Week> = Map(),
} where 1 <= count <= seen.bunches.size

pub fn Move.bunches(self) -> [Line] { @seen.bunches[@seen.bunches.size - @count..] }

// The first bunches' weeks are `settled`, and the next could be from any that's `possible`.
pub data Unsettled { settled: List<Week>, possible: List<Week> }

// A move is refused if the run or the right field is no longer as the clerk saw it.
pub type Outcome = moved | which_week(Unsettled) | refused

// Moves all of the bunches, or none while one's week is in doubt.
pub fn move_bunches(edit farm: Farm, move: Move, today: Date) -> Outcome {
  if latest_run(farm, today) != move.seen or not farm.has_field(move.to) { return :refused }
  if move.bunches()[0].lot.field == move.to { return :refused }
  accounts = farm.ledger()
  var arrivals = List<Line>()
  for index, bunch in move.bunches() {
    lot = Lot { field: move.to, week: move.answers.get(index) else bunch.lot.week }

    // Another tab may have changed the colors since the clerk answered.
    if farm.schedule.ribbon_of(lot.week) != farm.schedule.ribbon_of(bunch.lot.week) {
      return :refused
    }

    if not move.answers.has(index) {
      settled = arrivals.map(arrival => arrival.lot.week)
      possible = weeks_on_arrival(farm, accounts, lot, settled, week_of(today))
      if possible.any(week => week != lot.week) {
        return :which_week(Unsettled { settled, possible })
      }
    }

    arrivals.push(Line { ..bunch, lot })
  }

  if replace_latest(edit farm, arrivals) { :moved } else { :refused }
}

// The weeks that a bunch could be from, oldest first, if it's moved to this lot after bunches of
// the `settled` weeks. They're the ones that a tap would offer there, and the one that it has,
// since the clerk may have chosen that by the look of the fruit.
fn weeks_on_arrival(
  farm: Farm,
  accounts: Ledger,
  lot: Lot,
  settled: [Week],
  now: Week,
) -> List<Week> {
  ribbon = farm.schedule.ribbon_of(lot.week)
  likeliest = button_week(accounts, farm.schedule, farm.ages, ribbon, now) else lot.week
  var weeks =
    possible_weeks(accounts, farm.schedule, farm.ages, Lot { ..lot, week: likeliest }, now)
  weeks.retain(week => {
    week == likeliest or accounts.hanging(Lot { ..lot, week }) > settled.count(it => it == week)
  })

  if not weeks.has(lot.week) { weeks.push(lot.week) }
  weeks.sorted()
}

// Puts these bunches in the places of the latest ones. A backup that was edited by hand could list
// one as recent that the journal hasn't got, and then nothing changes.
fn replace_latest(edit farm: Farm, arrivals: [Line]) -> Bool {
  kept = farm.recent.size - arrivals.size
  var journal = copy farm.journal
  for index, arrival in arrivals {
    if not journal.take_back(farm.recent[kept + index], 1) { return false }
    journal.add(arrival, 1)
  }

  farm.journal = journal
  farm.recent.truncate(kept)
  farm.recent.extend(arrivals)
  true
}
