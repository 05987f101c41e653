// Moving the latest bunches to the field that they really came from.
import time { Date }
import ./farm { Farm }
import ./journal { FieldId, Line, Lot }
import ./shed { last_bunch }

// The latest bunches that came in a row from one field, oldest first. Their lines' counts tell two
// runs apart when one more bunch has only pushed its like out of Undo's reach.
pub data Run { bunches: List<Line>, on_their_lines: List<u32> }

pub fn latest_run(farm: Farm, today: Date) -> Run {
  last = last_bunch(farm, today) else return Run { bunches: [], on_their_lines: [] }
  other = farm.recent.find_last_where(line => {
    line.lot.field != last.lot.field or line.day != today or not line.event.is_harvest()
  })

  bunches = farm.recent[(other.map(position => position + 1) else 0)..]
  Run { bunches, on_their_lines: bunches.map(line => farm.journal.bunches(line)) }
}

// The clerk saw this run, and wants its latest `count` bunches moved to the field `to`.
pub data Move { seen: Run, count: Size, to: FieldId } where 1 <= count <= seen.bunches.size

pub fn Move.bunches(self) -> [Line] { @seen.bunches[@seen.bunches.size - @count..] }

// A move is refused if the run or the right field is no longer as the clerk saw it.
pub type Outcome = moved | refused

pub fn move_bunches(edit farm: Farm, move: Move, today: Date) -> Outcome {
  if latest_run(farm, today) != move.seen or not farm.has_field(move.to) { return :refused }
  if move.bunches()[0].lot.field == move.to { return :refused }
  arrivals = move.bunches().map(bunch => Line { ..bunch, lot: Lot { ..bunch.lot, field: move.to } })
  if replace_latest(edit farm, arrivals) { :moved } else { :refused }
}

// Puts these bunches in the places of the latest ones. A backup that was edited by hand could list
// one as recent that the journal hasn't got, and then nothing changes.
fn replace_latest(edit farm: Farm, arrivals: [Line]) -> Bool {
  kept = farm.recent.size - arrivals.size
  var journal = copy farm.journal
  for index, arrival in arrivals {
    if not journal.take_back(farm.recent[kept + index], 1) { return false }
    journal.add(arrival, 1)
  }

  farm.journal = journal
  farm.recent.truncate(kept)
  farm.recent.extend(arrivals)
  true
}
