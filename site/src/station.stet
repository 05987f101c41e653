// The page's state: the farm, which is saved in the browser, and today's date. Other files read it
// here, and change it only by calling these functions.
import browser
import json
import page
import storage
import time { Date }
import widgets/toasts
import ./calendar { Calendar }
import ./handover { Choice }
import ./rules/ages { Ages }
import ./rules/closing
import ./rules/farm { Bunches, Farm, NameProblem, Order }
import ./rules/journal { Cause, Defect, FieldId, Line, Lot }
import ./rules/moving { Move, Outcome }
import ./rules/order { Boxes, Ratio }
import ./rules/resolve { button_weeks }
import ./rules/ribbons { Cycle, Ribbon }
import ./rules/sample { sample_farm }
import ./rules/schedule { Change }
import ./rules/shed
import ./rules/weeks { Week, week_of }

pub var today = Calendar.today()

const store_key = "farm"

// The area :unsent outlasts a crash, so a power cut in the shed doesn't lose the last minute's
// taps.
live store = storage.slot(store_key, sample_farm(@today), area: :unsent, shows_notice: false)

pub live farm = @store.value
pub live accounts = @farm.ledger()
pub live now = week_of(@today)
pub live has_save_failed = @store.has_failed

// There's then no farm, and `farm` is only a stand-in. A save can fail over such records only after
// someone has agreed to replace them, and `farm` is then the replacement.
pub live is_unreadable = @store.is_unreadable and not @store.has_failed

// While a save has failed, the slot keeps its own farm, even if another tab replaces the one that's
// saved. This tab's can then never be saved.
pub var is_left_behind = false
var saved_edition = @farm.edition

live other_tabs = storage.watch(store_key, on.outside_change: catch_up())

// A tab that was frozen hasn't heard what has become of the records, so each change asks too.
fn catch_up() {
  @store.read_again()
  if not @has_save_failed { @saved_edition = @farm.edition }
  @is_left_behind = @has_save_failed
    and Storage.get(:unsent, store_key) is some(text)
    and json.try_decode<Farm>(text) is some(saved)
    and saved.edition != @saved_edition
}

// Whether what was meant for a farm of this edition can still be recorded.
pub fn is_in_use(edition: Str) -> Bool { edition == @farm.edition and not @is_left_behind }

// Each rule is proved to keep this. Here it's tested of whatever a handler does.
tested claim @farm.is_sound()

// The last bunch can't say which field to come back on, since the clerk may have left that one.
var chosen = handover.receive()

// A first visit finds the sample in the middle of a field. A crash can make a later visit look like
// the first, until this is put back.
live has_ever_chosen = storage.slot("has-chosen", false, area: :unsent, shows_notice: false)
var first_visit = if @store.found is none { last_choice() } else { none }

live choice = if @chosen is none and not @has_ever_chosen.value { @first_visit } else { @chosen }

fn last_choice() -> Choice? {
  Choice { edition: @farm.edition, field: try shed.last_bunch(@farm, @today)?.lot.field }
}

// The field that bunches are arriving from.
pub live field = if @choice is some(choice) and is_in_use(choice.edition) {
  @farm.fields.first_where(it => it.id == choice.field)
} else {
  none
}

// A week for each color on the pad.
pub live ribbon_weeks = button_weeks(@accounts, @farm.schedule, @farm.ages, @now)

pub data Doubt { edition: Text, field: FieldId, possible: List<Week> }

// A bunch that's waiting for the clerk to say which week it's from.
pub var doubt: Doubt? = none

// A shed's tablet stays on overnight. In every time zone, midnight falls on a quarter of an hour.
task follow_calendar {
  loop {
    await sleep(15m - Duration.from_ms(Clock.now().ms() % 15m.ms()))
    @today = Calendar.today()
  }
}

task notice_waking {
  // A laptop can wake without having hidden the page, and no test can send the focus alone.
  claim before Window.wait_for(events) { events.has("focus") }

  loop {
    await Window.wait_for(["visibilitychange", "focus"])
    @today = Calendar.today()
  }
}

// The router's own question would be asked between screens too, where nothing is lost.
task guard_unsaved {
  run while @has_save_failed

  window.on_beforeunload(event => event.prevent_default())
  await until not @has_save_failed
}

task hand_over_field {
  window.on_pagehide(_ => if @choice is some(choice) { handover.leave(choice) })

  // Back can return to this very page, which still knows its field.
  window.on_pageshow(_ => handover.withdraw())
  await until false
}

// A device that has just woken may not have run those tasks yet, so a change asks the clock itself.
fn refresh_today() -> Date {
  @today = Calendar.today()
  @today
}

// Every change but a replacement comes through here. It's none if the change was refused.
fn change<R: Owned, E>(make_change: pure fn(edit Farm) -> R fails E) -> ignorable R? fails E {
  shown = @farm.edition
  catch_up()
  if @is_unreadable { return none }
  outcome = if @is_left_behind {
    none
  } else {
    @store.change(it => if it.edition == shown { some(make_change(edit it)) } else { none })
  }

  if outcome is none {
    toasts.show("Another tab has replaced the farm, so that wasn't recorded.", kind: :error)
  }

  outcome
}

pub fn choose_field(id: FieldId) {
  @chosen = Choice { edition: @farm.edition, field: id }
  if not @has_ever_chosen.value { @has_ever_chosen.set(true) }
}

pub fn tap_ribbon(ribbon: Ribbon) {
  id = @field?.id else return

  // Counting in the sample's first field is as good as choosing it.
  if @chosen is none { choose_field(id) }
  day = refresh_today()
  if change(it => shed.tap(edit it, id, ribbon, day)) is :which_week(possible) {
    @doubt = Doubt { edition: @farm.edition, field: id, possible }
  }
}

// The answer is none if the bunch isn't to be counted.
pub fn answer(picked: Lot?) {
  is_for_this_farm = @doubt?.edition == @farm.edition
  @doubt = none
  lot = picked else return
  if not is_for_this_farm { return }
  day = refresh_today()
  change(it => shed.count_bunch(edit it, lot, day))
}

pub fn grade_last(defect: Defect?) {
  day = refresh_today()
  change(it => shed.grade_last(edit it, defect, day))
}

pub fn find_late(bunch: Line, on_its_line: u32, week: Week) {
  day = refresh_today()
  if change(it => shed.find_late(edit it, bunch, on_its_line, week, day)) == false {
    toasts.show("The records have just changed, so no bunch was moved.", kind: :error)
  }
}

pub fn move_bunches(move: Move) -> Outcome? {
  day = refresh_today()
  outcome = change(it => moving.move_bunches(edit it, move, day))
  if outcome == :moved { choose_field(move.to) }
  outcome
}

pub fn undo_last() -> Line? {
  day = refresh_today()
  try change(it => shed.undo_last(edit it, day))
}

pub fn set_order(boxes: Boxes, ratio: Ratio) {
  day = refresh_today()
  change(it => (it.order, it.ratio) = (Order { day, boxes }, ratio))
}

pub fn report_loss(lot: Lot, cause: Cause, bunches: Bunches) {
  day = refresh_today()
  change(it => it.report_loss(lot, cause, bunches, day))
}

pub fn set_tagged(sheet: Map<Lot, Bunches>) {
  change(it => {
    for lot, bunches in sheet { it.set_tagged(lot, bunches) }
  })
}

pub fn take_back(line: Line, bunches: u32) -> Bool {
  change(it => shed.take_back(edit it, line, bunches)) else false
}

pub fn close_ribbons(weeks: List<Week>) {
  day = refresh_today()
  if change(it => closing.close(edit it, weeks, day)) == false {
    toasts.show("The records have just changed, so not everything was closed.", kind: :error)
  }
}

pub fn reopen_ribbon(week: Week) { change(it => closing.reopen(edit it, week)) }

pub fn add_field(name: Str) -> NameProblem? {
  change(it => it.add_field(name)) catch problem { return problem }
  none
}

pub fn rename_field(id: FieldId, name: Str) -> NameProblem? {
  change(it => it.rename_field(id, name)) catch problem { return problem }
  none
}

pub fn remove_field(id: FieldId) { change(it => it.remove_field(id)) }

// Returns false if there's more to warn of first.
pub fn change_colors(first: Week?, cycle: Cycle, warned_of: [Change]) -> Bool {
  change(it => it.change_colors(first, cycle, warned_of: warned_of)) catch _ { return false }
  true
}

pub fn set_ages(limits: Ages) {
  week = week_of(refresh_today())
  change(it => it.change_ages(limits, week))
}

// The text that's saved, if it can't be read.
pub fn unreadable_text() -> Text? {
  if @is_unreadable { Storage.get(:unsent, store_key) } else { none }
}

// What someone is asked about before it's replaced.
pub data Records { farm: Farm, unreadable: Text? }

pub fn records() -> Records { Records { farm: @farm, unreadable: unreadable_text() } }

// Returns false if the records are no longer the ones that were `seen`.
pub fn replace_farm(seen: Records, replacement: Farm) -> Bool {
  catch_up()
  if @is_left_behind or unreadable_text() != seen.unreadable { return false }
  fresh = Farm { ..replacement, edition: page.uuid() }
  if not @store.change(it => it.replace(seen.farm, fresh)) { return false }

  // The slot won't save over unreadable text without keeping a copy, and there may be no room.
  if seen.unreadable is some(text)
      and @has_save_failed
      and Storage.set_if_unchanged(:unsent, store_key, text, json.encode(@farm)) {
    @store.set(@farm)
  }

  @doubt = none
  @chosen = last_choice()
  true
}
