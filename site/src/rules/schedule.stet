// The ribbon calendar: which cycle of colors each week follows, as the farm changes them.
import format
import json { Json }
import ./ribbons { Cycle, Ribbon }
import ./weeks { Week }

// The cycle holds from the week `first` until the next change.
pub data Change { key first: Week, cycle: Cycle }

// The original cycle is for every week before the first change. It's written flat, so that a cycle
// that was saved by itself reads as a schedule with no changes.
pub type Schedule { original: format.Flat<Cycle>, pub readonly changes: List<Change> = [] }
  where is_in_order(changes)

pub Schedule is Json

fn is_in_order(changes: [Change]) -> Bool {
  every later in 0..changes.size {
    every earlier in 0..later { changes[earlier].first < changes[later].first }
  }
}

pub fn Schedule.new(cycle: Cycle) -> Schedule { Schedule { original: format.Flat(cycle) } }

pub fn Schedule.cycle_in(self, week: Int) -> read Cycle {
  if @changes.last_where(it => it.first <= week) is some(change) { return change.cycle }
  @original.value
}

pub fn Schedule.ribbon_of(self, week: Int) -> Ribbon { @cycle_in(week).ribbon_of(week) }

// Follows this cycle from the week `first` on, or with none, in every week.
pub fn Schedule.change(edit self, first: Week?, cycle: Cycle) {
  claim every week: Week {
    is_earlier = first is some(start) and week < start
    @cycle_in(week) == (if is_earlier { (old self).cycle_in(week) } else { cycle })
  }

  start = first else {
    self = Schedule(cycle)
    return
  }

  // Going on as before isn't a change.
  is_new = cycle != @cycle_in(start - 1)
  @changes.retain(change => change.first < start)
  if is_new { @changes.push(Change { first: start, cycle }) }
}

// The schedule that a change would make, and the saved changes that it would remove or alter.
pub data Trial { schedule: Schedule, displaced: List<Change> }

pub fn Schedule.try_change(self, first: Week?, cycle: Cycle) -> Trial {
  claim every it: Change {
    result.displaced.has(it) == is_displaced(it, self, first, cycle)
  }

  var changed = copy self
  changed.change(first, cycle)
  displaced = @changes.filter(it => not changed.changes.has(it))
  Trial { schedule: changed, displaced }
}

// A saved change from an earlier week stays, and so does one that's only being saved again.
pub spec fn is_displaced(it: Change, schedule: Schedule, first: Week?, cycle: Cycle) -> Bool {
  is_earlier = first is some(start) and it.first < start
  is_repeated = first == it.first and cycle == it.cycle and cycle != schedule.cycle_in(it.first - 1)
  schedule.changes.has(it) and not is_earlier and not is_repeated
}

// The latest week of this color, among those that are at least `age` weeks before `now`.
pub fn Schedule.last_week_of(self, ribbon: Ribbon, now: Week, age: Size) -> Week? {
  claim if result is some(found) { now - found >= age and @ribbon_of(found) == ribbon }
  claim every week: Week {
    if now - week >= age and @ribbon_of(week) == ribbon { result is some(found) and week <= found }
  }

  // A cycle that has never changed has had all its colors, unless that was too early for a Week.
  claim every week: Week {
    if @changes.is_empty()
        and now - age >= @cycle_in(now).size() - 100
        and @ribbon_of(week) == ribbon {
      result is not none
    }
  }

  end = now - age + 1
  turn = @original.value.size()
  start = min(@changes.first()?.first else end, end) - turn

  // One turn of the original cycle has every color that any earlier week has.
  prove every week: Week {
    if week < start or @changes.is_empty() {
      @ribbon_of(start + (week - start).floor_mod(turn)) == @ribbon_of(week)
    }
  }

  for candidate in reverse start..end {
    week = Week.of(candidate) else continue
    if @ribbon_of(week) == ribbon { return week }
  }

  none
}
