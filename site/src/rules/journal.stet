// Everything that has happened to the farm's bunches. Every figure on the page is worked out from
// this, so there's no running total to fall out of step.
import json { Json }
import time { Date }
import ./arrivals { arrivals_follow }
import ./ledger { has_risen, rise_of }
import ./order { exports_follow }
import ./weeks { Week, week_of }

pub type FieldId = distinct u32

// The bunches that were tagged in one field in one week.
pub data Lot { field: FieldId, week: Week }

// Why the shed rejects a bunch.
pub table Defect | label: Str {
  thin           | "Too thin"
  thick          | "Too thick"
  short          | "Short fingers"
  scarred        | "Scarred"
  insects        | "Insect damage"
  ripening       | "Ripening"
}

// Why a bunch never reaches the shed.
pub table Cause | label: Str {
  wind          | "Wind"
  disease       | "Disease"
  flood         | "Flood"
  theft         | "Theft"
  ripened       | "Ripened on the plant"
  not_found     | "Not found"
}

pub type Event = tagged | passed | rejected(Defect) | lost(Cause)

// A rejected bunch has left its field just as a good one has.
pub fn Event.is_harvest(self) -> Bool { self is :passed | :rejected(_) }

pub data Line { day: Date, lot: Lot, event: Event }

// How many weeks old the bunches were on that day.
pub fn Line.age(self) -> Int { week_of(@day) - @lot.week }

// Bunches with the same story share a line, so a thousand taps take some thirty lines to save.
pub type Journal { pub readonly lines: Map<Line, u32> = Map() }

pub Journal is Json

pub fn Journal.new() -> Journal { Journal {} }

pub fn Journal.bunches(self, line: Line) -> u32 { @lines.get(line) else 0 }

// This line has that many more bunches, and no other line has changed.
pub spec fn has_gained(later: Journal, earlier: Journal, line: Line, bunches: Int) -> Bool {
  every other: Line {
    later.bunches(other) == earlier.bunches(other) + (if other == line { bunches } else { 0 })
  }
}

// How many bunches there are on all the lines that are wanted.
pub fn Journal.total(self, is_wanted: fn(Line) -> Bool) -> Int {
  var sum = 0
  for line, bunches in @lines {
    if is_wanted(line) { sum += bunches }
  }

  sum
}

pub fn Journal.set(edit self, line: Line, bunches: u32) {
  claim @bunches(line) == bunches
  claim every other: Line {
    other == line or @bunches(other) == (old self).bunches(other)
  }

  claim has_risen(self, old self, line.lot, rise_of(line.event, bunches - old @bunches(line)))
  claim exports_follow(self, old self, line, bunches - old @bunches(line))
  claim arrivals_follow(self, old self, line, bunches - old @bunches(line))

  if bunches == 0 { _ = @lines.swap_remove(line) } else { @lines[line] = bunches }
}

pub fn Journal.add(edit self, line: Line, bunches: u32) { @set(line, @bunches(line) + bunches) }

// Returns false, and changes nothing, if the line hasn't got that many.
pub fn Journal.take_back(edit self, line: Line, bunches: u32) -> Bool {
  claim result == (old @bunches(line) >= bunches)
  claim if result {
    @bunches(line) == old @bunches(line) - bunches
  } else {
    identical(self, old self)
  }

  claim every other: Line {
    other == line or @bunches(other) == (old self).bunches(other)
  }

  if @bunches(line) < bunches { return false }
  @set(line, @bunches(line) - bunches)
  true
}
