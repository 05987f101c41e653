// What the clerk's taps do to a farm.
import time { Date }
import ./farm { Farm }
import ./journal { Defect, Event, FieldId, Journal, Line, Lot, has_gained }
import ./ledger { Rise, has_risen, left_in, rise_of }
import ./order { exported_on }
import ./resolve { button_week, late_weeks, possible_weeks }
import ./ribbons { Ribbon }
import ./weeks { Week, week_of }

// This many bunches can be undone one by one. Older ones are corrected in the log.
const most_recent = 30

// A tap is ignored if another tab has just removed its field or its color.
pub type Reception = counted | which_week(List<Week>) | ignored

// Takes in a bunch by its ribbon, unless that leaves its week in doubt.
pub fn tap(edit farm: Farm, field: FieldId, ribbon: Ribbon, today: Date) -> Reception {
  // A tap on the farm's own field is ignored only if its color has no button.
  spec button =
    button_week((old farm).ledger(), old farm.schedule, old farm.ages, ribbon, week_of(today))
  claim if result is :ignored and farm.has_field(field) { button is none }

  // A color that could mean two unfinished weeks prompts a question, which offers both.
  claim every one: Week {
    every other: Week {
      if one != other
          and could_mean(old farm, field, ribbon, one, today)
          and could_mean(old farm, field, ribbon, other, today) {
        result is :which_week(offered) and offered.has(one) and offered.has(other)
      }
    }
  }

  // It asks only about this color, and only if a week besides the button's own is unfinished.
  claim if result is :which_week(offered) {
    offered.all(week => farm.schedule.ribbon_of(week) == ribbon) and any week in offered {
      week != button and could_mean(old farm, field, ribbon, week, today)
    }
  }

  // One such week is enough, even if the button's own is finished, and then both are offered.
  claim if button is some(own) {
    every other: Week {
      if other != own and could_mean(old farm, field, ribbon, other, today) {
        result is :which_week(offered) and offered.has(own) and offered.has(other)
      }
    }
  }

  // No other finished week is offered.
  claim if result is :which_week(offered) {
    every week in offered {
      week == button or could_mean(old farm, field, ribbon, week, today)
    }
  }

  // While overage fruit of this color hangs in the field, a tap alone adds nothing to the order.
  claim every week: Week {
    if week_of(today) - week > farm.ages.last and could_mean(old farm, field, ribbon, week, today) {
      exported_on(today, farm.journal, farm.ages) == exported_on(today, old farm.journal, farm.ages)
    }
  }

  // Nor does a tap on a button that stands for an overage week.
  claim if button is some(own) and week_of(today) - own > farm.ages.last {
    exported_on(today, farm.journal, farm.ages) == exported_on(today, old farm.journal, farm.ages)
  }

  // It counts one bunch for the button's own week, which a reason or Undo then applies to, or else
  // changes nothing.
  claim if result is :counted {
    any week: Week {
      counted = Line { day: today, lot: Lot { field, week }, event: :passed }
      week == button
        and farm.schedule.ribbon_of(week) == ribbon
        and has_one_more(farm.journal, old farm.journal, counted)
        and last_bunch(farm, today) == counted
    }
  } else {
    identical(farm, old farm)
  }

  claim if old farm.is_sound() { farm.is_sound() }
  claim keeps_settings(farm, old farm)

  (accounts, now) = (farm.ledger(), week_of(today))
  likeliest = button_week(accounts, farm.schedule, farm.ages, ribbon, now) else return :ignored
  lot = Lot { field, week: likeliest }
  possible = possible_weeks(accounts, farm.schedule, farm.ages, lot, now)
  if possible.any(week => week != likeliest) { return :which_week(possible) }
  if not farm.has_field(field) { return :ignored }
  count_bunch(edit farm, lot, today)
  :counted
}

// The week has this color, isn't ruled out as too young, and is unfinished in this field.
spec fn could_mean(farm: Farm, field: FieldId, ribbon: Ribbon, week: Week, today: Date) -> Bool {
  farm.schedule.ribbon_of(week) == ribbon
    and week_of(today) - week >= farm.ages.youngest_possible
    and not farm.closings.has(week)
    and left_in(farm.journal, Lot { field, week }) > 0
}

// One more bunch has been harvested, on this line, and no other count has changed.
spec fn has_one_more(later: Journal, earlier: Journal, added: Line) -> Bool {
  has_gained(later, earlier, added, 1)
    and has_risen(later, earlier, added.lot, Rise { harvested: 1 })
}

spec fn keeps_settings(later: Farm, earlier: Farm) -> Bool {
  identical(later, Farm { ..earlier, journal: later.journal, recent: later.recent })
}

pub fn count_bunch(edit farm: Farm, lot: Lot, today: Date) {
  claim if old farm.is_sound() { farm.is_sound() }
  claim keeps_settings(farm, old farm)

  // This is then the bunch that a reason or Undo applies to.
  spec counted = Line { day: today, lot, event: :passed }
  claim if farm.has_field(lot.field) {
    has_one_more(farm.journal, old farm.journal, counted) and last_bunch(farm, today) == counted
  } else {
    identical(farm, old farm)
  }

  // An overage bunch never counts toward the order.
  claim if week_of(today) - lot.week > farm.ages.last {
    exported_on(today, farm.journal, farm.ages) == exported_on(today, old farm.journal, farm.ages)
  }

  if not farm.has_field(lot.field) { return }
  line = Line { day: today, lot, event: :passed }
  farm.journal.add(line, 1)
  farm.recent.push(line)
  if farm.recent.size > most_recent { _ = farm.recent.remove(0) }
}

// Yesterday's last bunch is out of reach, so that a stray tap in the morning can't change it. So is
// anything but a harvest, which a backup that was edited by hand could list as recent.
pub fn last_bunch(farm: Farm, today: Date) -> Line? {
  claim if result is some(found) { found.day == today and found.event is :passed | :rejected(_) }

  last = try farm.recent.last()
  if last.day == today and last.event.is_harvest() { last } else { none }
}

// The last bunch, as long as the journal has it too.
spec fn undoable_bunch(farm: Farm, today: Date) -> Line? {
  last = try last_bunch(farm, today)
  if farm.journal.bunches(last) > 0 { last } else { none }
}

// Rejects the last bunch for a defect, or with none, passes it after all.
pub fn grade_last(edit farm: Farm, defect: Defect?, today: Date) {
  claim if old farm.is_sound() { farm.is_sound() }
  claim keeps_settings(farm, old farm)

  // One bunch moves to the line for its new grade, and no lot's figures change.
  claim if undoable_bunch(old farm, today) is some(was) {
    now = Line { ..was, event: if defect is some(found) { :rejected(found) } else { :passed } }
    has_one_moved(farm.journal, old farm.journal, was, now)
      and has_risen(farm.journal, old farm.journal, was.lot, Rise {})
      and last_bunch(farm, today) == now
  } else {
    identical(farm.journal, old farm.journal)
  }

  last = undo_last(edit farm, today) else return
  graded = Line { ..last, event: defect.map(found => Event.rejected(found)) else :passed }
  farm.journal.add(graded, 1)
  farm.recent.push(graded)
}

// Puts the last bunch down to a closed week of its color. The clerk was asked about `bunch` while
// its line held `on_its_line`, and another tab may have counted or undone one since.
pub fn find_late(edit farm: Farm, bunch: Line, on_its_line: u32, week: Week, today: Date) -> Bool {
  claim if old farm.is_sound() { farm.is_sound() }
  claim keeps_settings(farm, old farm)

  spec late = Lot { field: bunch.lot.field, week }
  claim result
    == (undoable_bunch(old farm, today) == bunch
      and old farm.journal.bunches(bunch) == on_its_line
      and week != bunch.lot.week
      and farm.schedule.ribbon_of(week) == farm.schedule.ribbon_of(bunch.lot.week)
      and farm.closings.has(week)
      and left_in(old farm.journal, late) > 0
      and week_of(today) - week <= 26)

  // It keeps its grade, and a reason or Undo then applies to it there.
  spec moved = Line { ..bunch, lot: late }
  claim if result {
    has_one_moved(farm.journal, old farm.journal, bunch, moved) and last_bunch(farm, today) == moved
  } else {
    identical(farm, old farm)
  }

  // It never makes an excess there, and an overage week never adds to the order.
  claim if result { left_in(farm.journal, late) >= 0 }
  claim if week_of(today) - week > farm.ages.last {
    exported_on(today, farm.journal, farm.ages) <= exported_on(today, old farm.journal, farm.ages)
  }

  if last_bunch(farm, today) != bunch or farm.journal.bunches(bunch) != on_its_line { return false }
  if not late_weeks(farm.ledger(), farm.schedule, bunch.lot, week_of(today)).has(week) {
    return false
  }

  if not farm.journal.take_back(bunch, 1) { return false }
  found = Line { ..bunch, lot: Lot { field: bunch.lot.field, week } }
  farm.journal.add(found, 1)
  farm.recent[farm.recent.size - 1] = found
  true
}

spec fn has_one_moved(later: Journal, earlier: Journal, from: Line, to: Line) -> Bool {
  every line: Line {
    later.bunches(line) + (if line == from { 1 } else { 0 })
      == earlier.bunches(line) + (if line == to { 1 } else { 0 })
  }
}

// Returns the bunch that was taken back.
pub fn undo_last(edit farm: Farm, today: Date) -> Line? {
  claim if old farm.is_sound() { farm.is_sound() }
  claim keeps_settings(farm, old farm)
  claim result == undoable_bunch(old farm, today)
  claim if result is some(undone) {
    has_one_more(old farm.journal, farm.journal, undone)
  } else {
    identical(farm.journal, old farm.journal)
  }

  last = try last_bunch(farm, today)
  _ = farm.recent.pop()
  if farm.journal.take_back(last, 1) { last } else { none }
}

// Corrects any line of the journal. Returns false if it hasn't got that many bunches.
pub fn take_back(edit farm: Farm, line: Line, bunches: u32) -> Bool {
  claim if old farm.is_sound() { farm.is_sound() }
  claim keeps_settings(farm, old farm)
  claim result == (old farm.journal.bunches(line) >= bunches)
  claim if not result { identical(farm, old farm) }

  // Only that line changes, and only the figure of its lot that it counts toward.
  claim if result { has_gained(old farm.journal, farm.journal, line, bunches) }
  claim if result {
    has_risen(old farm.journal, farm.journal, line.lot, rise_of(line.event, bunches))
  }

  if not farm.journal.take_back(line, bunches) { return false }

  // They leave the recent bunches too, or Undo would take them back a second time.
  for _ in 0..bunches {
    position = farm.recent.find_last_where(other => other == line) else break
    _ = farm.recent.remove(position)
  }

  true
}
