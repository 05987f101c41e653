// A function for each way of changing the farm. Each returns an Outcome, and a view looks at that
// only to decide what to show next.
import ../rules/ages { Ages }
import ../rules/closing
import ../rules/farm { Bunches, Farm, Order, Unwarned }
import ../rules/journal { Cause, Defect, FieldId, Line, Lot }
import ../rules/moving { Move, Unsettled }
import ../rules/order { Boxes, Ratio }
import ../rules/ribbons { Cycle, Ribbon }
import ../rules/schedule { Change }
import ../rules/shed
import ../rules/weeks { Week, week_of }
import ./chosen
import ./clock
import ./outcome { Outcome, refuse, refuse_if_false }
import ./store { Records }

// A bunch from this field could be from any of these weeks.
pub data Doubt { field: FieldId, possible: List<Week> }

// Nothing is counted while there's a doubt.
pub fn tap_ribbon(field: FieldId, ribbon: Ribbon) -> Outcome<Doubt?> {
  day = clock.refresh_today()
  store.change(it => match shed.tap(edit it, field, ribbon, day) {
    :which_week(possible) => some(Doubt { field, possible })
    :counted | :ignored => none
  })
}

pub fn count_bunch(lot: Lot) -> ignorable Outcome<()> {
  day = clock.refresh_today()
  store.change(it => shed.count_bunch(edit it, lot, day))
}

pub fn grade_last(defect: Defect?) -> ignorable Outcome<()> {
  day = clock.refresh_today()
  store.change(it => shed.grade_last(edit it, defect, day))
}

pub fn find_late(bunch: Line, on_its_line: u32, week: Week) -> ignorable Outcome<()> {
  day = clock.refresh_today()
  found = store.change(it => shed.find_late(edit it, bunch, on_its_line, week, day))
  refuse_if_false(found, :last_bunch_changed)
}

// Nothing moves while a bunch's week is unsettled.
pub fn move_bunches(move: Move) -> Outcome<Unsettled?> {
  day = clock.refresh_today()
  match store.change(it => moving.move_bunches(edit it, move, day)) {
    :done(:moved) => {
      chosen.choose(move.to)
      :done(none)
    }
    :done(:which_week(unsettled)) => :done(unsettled)
    :done(:refused) => refuse(:latest_bunches_changed)
    :refused(refusal) => :refused(refusal)
  }
}

// It answers with the bunch that was taken back, if there was one.
pub fn undo_last() -> Outcome<Line?> {
  day = clock.refresh_today()
  store.change(it => shed.undo_last(edit it, day))
}

pub fn set_order(boxes: Boxes, ratio: Ratio) -> ignorable Outcome<()> {
  day = clock.refresh_today()
  store.change(it => (it.order, it.ratio) = (Order { day, boxes }, ratio))
}

pub fn report_loss(lot: Lot, cause: Cause, bunches: Bunches) -> ignorable Outcome<()> {
  day = clock.refresh_today()
  store.change(it => it.report_loss(lot, cause, bunches, day))
}

pub fn set_tagged(sheet: Map<Lot, Bunches>) -> ignorable Outcome<()> {
  store.change(it => {
    for lot, bunches in sheet { it.set_tagged(lot, bunches) }
  })
}

pub fn take_back(line: Line, bunches: u32) -> Outcome<()> {
  refuse_if_false(store.change(it => shed.take_back(edit it, line, bunches)), :too_few_bunches)
}

pub fn close_ribbons(weeks: List<Week>) -> ignorable Outcome<()> {
  day = clock.refresh_today()
  refuse_if_false(store.change(it => closing.close(edit it, weeks, day)), :ribbons_changed)
}

pub fn reopen_ribbon(week: Week) -> ignorable Outcome<()> {
  store.change(it => closing.reopen(edit it, week))
}

pub fn add_field(name: Str) -> Outcome<()> {
  store.change(it => it.add_field(name)) catch problem { refuse(:bad_name(problem)) }
}

pub fn rename_field(id: FieldId, name: Str) -> Outcome<()> {
  store.change(it => it.rename_field(id, name)) catch problem { refuse(:bad_name(problem)) }
}

pub fn remove_field(id: FieldId) -> ignorable Outcome<()> {
  store.change(it => it.remove_field(id))
}

pub fn change_colors(first: Week?, cycle: Cycle, warned_of: [Change]) -> Outcome<()> {
  store.change(it => it.change_colors(first, cycle, warned_of: warned_of)) catch Unwarned(_) {
    refuse(:colors_changed)
  }
}

pub fn set_ages(limits: Ages) -> ignorable Outcome<()> {
  week = week_of(clock.refresh_today())
  store.change(it => it.change_ages(limits, week))
}

pub fn replace_farm(seen: Records, replacement: Farm) -> Outcome<()> {
  if not store.replace(seen, replacement) { return refuse(:records_changed) }
  chosen.start_in_new_farm()
  :done(())
}
