// The field that bunches are arriving from. Each tab has its own, and all that decides it is here.
//
// The last bunch can't say which field to come back on, since the clerk may have left that one. So
// a tab starts with none, unless it has just been reloaded or this is a first visit.
import browser
import json { Json }
import storage
import ../rules/journal { FieldId }
import ../rules/shed
import ./clock
import ./store

// Two farms' fields may have the same ids, so a field is remembered with its farm's edition.
data Mark { edition: Text, field: FieldId }

var own = take_note()

// It's none once another tab has removed the field or replaced the farm.
pub live field = if (@own else @suggested) is some(mark) and store.is_in_use(mark.edition) {
  store.farm.fields.first_where(it => it.id == mark.field)
} else {
  none
}

pub fn choose(id: FieldId) {
  @own = Mark { edition: store.farm.edition, field: id }
  if not @has_ever_chosen.value { @has_ever_chosen.set(true) }
}

// The field to count a bunch in. Counting in a suggested field is as good as choosing it.
pub fn field_for_bunch() -> FieldId? {
  id = try @field?.id
  if @own is none { choose(id) }
  id
}

// A tab that has replaced the farm starts on the field of its last bunch, if that came today.
internal fn start_in_new_farm() { @own = last_bunch_field() }

fn last_bunch_field() -> Mark? {
  Mark {
    edition: store.farm.edition,
    field: try shed.last_bunch(store.farm, clock.today)?.lot.field,
  }
}

// A first visit finds the sample in the middle of a field, until any tab chooses one. A crash can
// make a later visit look like the first, until the saved flag is put back.
var on_first_visit = if store.has_saved_farm() { none } else { last_bunch_field() }
live has_ever_chosen = storage.slot("has-chosen", false, area: :unsent, shows_notice: false)
live suggested = if @has_ever_chosen.value { none } else { @on_first_visit }

// A note carries the field across a reload. It's written only as the page goes, and is read once. A
// page that's killed then leaves nothing, where a saved choice could come back out of date.
data Note { choice: Mark, left_at: Moment }

Note is Json

const note_key = "chosen-field"

// A crash can bring back a note that was already read, but takes longer than a reload does.
const longest_reload = 30s

task leave_note_on_going {
  window.on_pagehide(_ => if (@own else @suggested) is some(mark) { leave_note(mark) })

  // Back can return to this very page, which still knows its field.
  window.on_pageshow(_ => remove_note())
  await until false
}

fn leave_note(mark: Mark) {
  // If there's no room, a field has to be chosen again.
  _ = Storage.set(:session, note_key, json.encode(Note { choice: mark, left_at: Clock.now() }))
}

fn remove_note() { _ = Storage.set(:session, note_key, none) }

fn take_note() -> Mark? {
  text = try Storage.get(:session, note_key)
  remove_note()
  note = try json.try_decode<Note>(text)
  if Clock.now() - note.left_at <= longest_reload { note.choice } else { none }
}
