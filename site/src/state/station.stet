// A function for each way of changing the farm.
import widgets/toasts
import ../rules/ages { Ages }
import ../rules/closing
import ../rules/farm { Bunches, Farm, NameProblem, Order }
import ../rules/journal { Cause, Defect, FieldId, Line, Lot }
import ../rules/moving { Move, Outcome }
import ../rules/order { Boxes, Ratio }
import ../rules/ribbons { Cycle, Ribbon }
import ../rules/schedule { Change }
import ../rules/shed
import ../rules/weeks { Week, week_of }
import ./chosen
import ./clock
import ./store { Records }

// A bunch from this field could be from any of these weeks.
pub data Doubt { field: FieldId, possible: List<Week> }

// It counts nothing if it returns a doubt.
pub fn tap_ribbon(ribbon: Ribbon) -> Doubt? {
  field = try chosen.field_for_bunch()
  day = clock.refresh_today()
  :which_week(possible) =
    try store.change(it => shed.tap(edit it, field, ribbon, day)) else return none
  Doubt { field, possible }
}

pub fn count_bunch(lot: Lot) {
  day = clock.refresh_today()
  store.change(it => shed.count_bunch(edit it, lot, day))
}

pub fn grade_last(defect: Defect?) {
  day = clock.refresh_today()
  store.change(it => shed.grade_last(edit it, defect, day))
}

pub fn find_late(bunch: Line, on_its_line: u32, week: Week) {
  day = clock.refresh_today()
  if store.change(it => shed.find_late(edit it, bunch, on_its_line, week, day)) == false {
    toasts.show("The records have just changed, so no bunch was moved.", kind: :error)
  }
}

pub fn move_bunches(move: Move) -> Outcome? {
  day = clock.refresh_today()
  outcome = store.change(it => moving.move_bunches(edit it, move, day))
  if outcome == :moved { chosen.choose(move.to) }
  outcome
}

pub fn undo_last() -> Line? {
  day = clock.refresh_today()
  try store.change(it => shed.undo_last(edit it, day))
}

pub fn set_order(boxes: Boxes, ratio: Ratio) {
  day = clock.refresh_today()
  store.change(it => (it.order, it.ratio) = (Order { day, boxes }, ratio))
}

pub fn report_loss(lot: Lot, cause: Cause, bunches: Bunches) {
  day = clock.refresh_today()
  store.change(it => it.report_loss(lot, cause, bunches, day))
}

pub fn set_tagged(sheet: Map<Lot, Bunches>) {
  store.change(it => {
    for lot, bunches in sheet { it.set_tagged(lot, bunches) }
  })
}

pub fn take_back(line: Line, bunches: u32) -> Bool {
  store.change(it => shed.take_back(edit it, line, bunches)) else false
}

pub fn close_ribbons(weeks: List<Week>) {
  day = clock.refresh_today()
  if store.change(it => closing.close(edit it, weeks, day)) == false {
    toasts.show("The records have just changed, so not everything was closed.", kind: :error)
  }
}

pub fn reopen_ribbon(week: Week) { store.change(it => closing.reopen(edit it, week)) }

pub fn add_field(name: Str) -> NameProblem? {
  store.change(it => it.add_field(name)) catch problem { return problem }
  none
}

pub fn rename_field(id: FieldId, name: Str) -> NameProblem? {
  store.change(it => it.rename_field(id, name)) catch problem { return problem }
  none
}

pub fn remove_field(id: FieldId) { store.change(it => it.remove_field(id)) }

// Returns false if there's more to warn of first.
pub fn change_colors(first: Week?, cycle: Cycle, warned_of: [Change]) -> Bool {
  store.change(it => it.change_colors(first, cycle, warned_of: warned_of)) catch _ { return false }
  true
}

pub fn set_ages(limits: Ages) {
  week = week_of(clock.refresh_today())
  store.change(it => it.change_ages(limits, week))
}

// Returns false if the records are no longer the ones that were `seen`.
pub fn replace_farm(seen: Records, replacement: Farm) -> Bool {
  if not store.replace(seen, replacement) { return false }
  chosen.start_in_new_farm()
  true
}
