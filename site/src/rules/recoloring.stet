// A change of colors that's being drawn up, and what saving it would do.
import ./ledger { Ledger }
import ./ribbons { Cycle, Ribbon }
import ./schedule { Change, Schedule, is_displaced }
import ./weeks { Week }

// The colors begin with the week `first`. If that's none, they're for every week, and begin with
// this week's.
pub data Draft { first: Week?, colors: List<Ribbon> }

// The colors as they stand.
pub fn Draft.new(schedule: Schedule, first: Week?, now: Week) -> Draft {
  start = first else now
  Draft { first, colors: schedule.cycle_in(start).from(start) }
}

pub fn Draft.start(self, now: Week) -> Week { @first else now }

// It's none while there are too few colors.
pub fn Draft.cycle(self, now: Week) -> Cycle? { Cycle.starting(@start(now), @colors) }

pub fn Draft.is_edited(self, schedule: Schedule, now: Week) -> Bool {
  self != Draft(schedule, @first, now)
}

// A color that's ticked goes last.
pub fn Draft.tick(edit self, ribbon: Ribbon, is_used: Bool) {
  @colors.retain(other => other != ribbon)
  if is_used { @colors.push(ribbon) }
}

// The list moves on to the chosen week's color, with the same ticks. An order that was set by hand
// stays as it is.
pub fn Draft.choose_first(edit self, schedule: Schedule, chosen: Week?, now: Week) {
  before = Draft(schedule, @first, now).colors
  dropped = before.filter(ribbon => not @colors.has(ribbon))
  added = @colors.filter(ribbon => not before.has(ribbon))
  is_ordered_by_hand = @colors != before.filter(ribbon => @colors.has(ribbon)) + added
  if not is_ordered_by_hand {
    after = Draft(schedule, chosen, now).colors
    @colors = after.filter(ribbon => not dropped.has(ribbon))
      + added.filter(ribbon => not after.has(ribbon))
  }

  @first = chosen
}

// What the owner is warned of before a change is saved.
pub data Preview {
  // The saved changes that would be removed or altered.
  displaced: List<Change>,
  // Those of them whose week would still have a change. The others would be removed.
  altered: List<Change>,
  // How many hanging bunches would have another color.
  bunches_recolored: Int,
}

pub fn preview(schedule: Schedule, accounts: Ledger, first: Week?, cycle: Cycle) -> Preview {
  claim every it: Change {
    result.displaced.has(it) == is_displaced(it, schedule, first, cycle)
  }

  // A change is altered when new colors take its week, unless those only go on as before.
  claim every it in result.displaced {
    result.altered.has(it) == (first == it.first and cycle != schedule.cycle_in(it.first - 1))
  }

  claim result.bunches_recolored == accounts.lots.entry_list().sum(it => {
    is_earlier = first is some(start) and it.key.week < start
    is_same = cycle.ribbon_of(it.key.week) == schedule.ribbon_of(it.key.week)
    if is_earlier or is_same { 0 } else { it.value.hanging() }
  })

  trial = schedule.try_change(first, cycle)
  altered = trial.displaced.filter(it => trial.schedule.changes.any(kept => kept.first == it.first))
  var bunches_recolored = 0
  for lot, balance in accounts.lots {
    if trial.schedule.ribbon_of(lot.week) != schedule.ribbon_of(lot.week) {
      bunches_recolored += balance.hanging()
    }
  }

  Preview { displaced: trial.displaced, altered, bunches_recolored }
}
