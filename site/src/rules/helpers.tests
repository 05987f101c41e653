import time { Date }
import ./farm { Bunches, Farm, Field }
import ./journal { Event, FieldId, Journal, Line, Lot }
import ./ribbons { Cycle, Ribbon }
import ./weeks { Week, week_of }

pub fn date(text: Str) -> Date { Date.parse(text) else panic("that isn't a date") }

// This is the Monday on which a page test's clock starts. It's in week 9.
pub const today = date("2027-03-01")
pub const now: Week = week_of(today)

pub const north = FieldId(1)
pub const south = FieldId(2)

// The lot that's this many weeks old today.
pub fn aged(field: FieldId, age: Int) -> Lot { Lot { field, week: now - age } }

pub fn line_for(lot: Lot, event: Event, days_ago: Int = 0) -> Line {
  Line { day: today.plus_days(-days_ago) else panic("that isn't a date"), lot, event }
}

pub fn journal_of(lines: [(Line, u32)]) -> Journal {
  var made = Journal()
  for (line, bunches) in lines { made.add(line, bunches) }
  made
}

pub fn cycle_from(week: Week, colors: [Ribbon]) -> Cycle {
  Cycle.starting(week, colors) else panic("that's a cycle")
}

// A farm with the fields North and South, where these lots have been tagged.
pub fn farm_with(tagged: [(Lot, Bunches)]) -> Farm {
  var made = Farm.empty()
  made.fields = [Field { id: north, name: "North" }, Field { id: south, name: "South" }]
  for (lot, bunches) in tagged { made.set_tagged(lot, bunches) }
  made
}

// One field, with 40 bunches in each of week 50 (Lilac, 12 weeks old), week 51 (Orange, 11) and
// week 8 (Green, 1). This week is Lilac, and then come Orange, Silver and so on to Green.
pub fn norte_farm() -> Farm {
  var made = Farm { ..Farm.empty(), fields: [Field { id: north, name: "Norte" }] }
  for age in [12, 11, 1] { made.set_tagged(aged(north, age), 40) }
  made
}
