import time { Date }
import ./closing
import ./farm { Bunches, Farm, Field }
import ./journal { Event, FieldId, Journal, Line, Lot }
import ./ribbons { Cycle, Ribbon }
import ./weeks { Week, week_of }

pub fn date(text: Str) -> Date { Date.parse(text) else panic("that isn't a date") }

// This is the Monday on which a page test's clock starts. It's in week 9.
pub const today = date("2027-03-01")
pub const now: Week = week_of(today)

pub const north = FieldId(1)
pub const south = FieldId(2)
pub const loma = FieldId(3)

// The lot that's this many weeks old today.
pub fn aged(field: FieldId, age: Int) -> Lot { Lot { field, week: now - age } }

pub fn line_for(lot: Lot, event: Event, days_ago: Int = 0) -> Line {
  Line { day: today.plus_days(-days_ago) else panic("that isn't a date"), lot, event }
}

pub fn journal_of(lines: [(Line, u32)]) -> Journal {
  var made = Journal()
  for (line, bunches) in lines { made.add(line, bunches) }
  made
}

pub fn cycle_from(week: Week, colors: [Ribbon]) -> Cycle {
  Cycle.starting(week, colors) else panic("that's a cycle")
}

// A farm with the fields North and South, where these lots have been tagged.
pub fn farm_with(tagged: [(Lot, Bunches)]) -> Farm {
  var made = Farm.empty()
  made.fields = [Field { id: north, name: "North" }, Field { id: south, name: "South" }]
  for (lot, bunches) in tagged { made.set_tagged(lot, bunches) }
  made
}

// One field, with 40 bunches in each of week 50 (Lilac, 12 weeks old), week 51 (Orange, 11) and
// week 8 (Green, 1). This week is Lilac, and then come Orange, Silver and so on to Green.
pub fn norte_farm() -> Farm {
  var made = Farm { ..Farm.empty(), fields: [Field { id: north, name: "Norte" }] }
  for age in [12, 11, 1] { made.set_tagged(aged(north, age), 40) }
  made
}

// Three fields, with leftovers in week 39 (Orange, 23 weeks old) and week 50 (Lilac, 12), and all
// of Norte's week 51 (Orange, 11) still to cut. The ribbons of these ages were closed today.
pub fn leftover_farm(closed: [Int] = []) -> Farm {
  var made = Farm.empty()
  made.fields = [
    Field { id: north, name: "Norte" },
    Field { id: south, name: "Sur" },
    Field { id: loma, name: "Loma" },
  ]

  for (field, age, tagged, harvested) in [
    (north, 23, 100, 97), (south, 23, 50, 50),
    (north, 12, 100, 90), (south, 12, 60, 62), (loma, 12, 30, 29),
    (north, 11, 100, 0),
  ] {
    made.set_tagged(aged(field, age), tagged)
    made.journal.add(line_for(aged(field, age), :passed, days_ago: 7 * (age - 11)), u32(harvested))
  }

  made.journal.add(line_for(aged(north, 12), :lost(:wind), days_ago: 14), 4)
  _ = closing.close(edit made, closed.map(age => Week(now - age)), today)
  made
}

// One field, which has tagged 200 in each of 23 weeks, and has cut 40, 100 and 60 of them at 9, 10
// and 11 weeks old. Just one bunch was late, and was cut at 12.
pub fn steady_farm() -> Farm {
  var made = Farm { ..Farm.empty(), fields: [Field { id: north, name: "Norte" }] }
  for age in 0..23 {
    lot = aged(north, age)
    late = if age == 16 { 1 } else { 0 }
    made.set_tagged(lot, 200)
    for (cut_at, bunches) in [(9, 40), (10, 100), (11, 60 - late), (12, late)] {
      if cut_at < age {
        made.journal.add(line_for(lot, :passed, days_ago: 7 * (age - cut_at)), u32(bunches))
      }
    }
  }

  made
}

// Norte and Sur each have 10 Orange (11 weeks old) and 10 Silver (10) hanging, and Loma has none.
pub fn shed_farm() -> Farm {
  var made = Farm.empty()
  for name in ["Norte", "Sur", "Loma"] { made.add_field(name) }
  for field in [north, south] {
    for age in [11, 10] { made.set_tagged(aged(field, age), 10) }
  }

  made
}

// North has 2 Orange and 30 Silver hanging. South has 20 Silver, and 1 more that's 22 weeks old.
pub fn two_field_farm() -> Farm {
  farm_with([
    (aged(north, 11), 2),
    (aged(north, 10), 30),
    (aged(south, 10), 20),
    (aged(south, 22), 1),
  ])
}

// Sur has also tagged 2 Orange in week 39, which are 23 weeks old.
pub fn with_old_fruit(take farm: Farm, is_closed: Bool = false) -> Farm {
  farm.set_tagged(aged(south, 23), 2)
  if is_closed { _ = closing.close(edit farm, [now - 23], today) }
  farm
}
