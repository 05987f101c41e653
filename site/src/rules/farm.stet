// A farm is all that the page saves: its fields, its ways of working and its journal.
import json { Json }
import time { Date }
import unicode
import ./ages { Ages }
import ./forecast { is_learned_from }
import ./journal { Cause, FieldId, Journal, Line, Lot, has_gained }
import ./ledger { Closings, Ledger, Rise, has_risen, tagged_in }
import ./order { Boxes, Ratio }
import ./ribbons { Cycle }
import ./schedule { Change, Schedule, is_displaced }
import ./weeks { Week, monday_of }

pub const longest_name = 24

// A number of bunches that someone types.
pub type Bunches = Int where 0 <= it <= 99_999, "Give a whole number, up to 99,999."

pub data Field { key id: FieldId, name: Text }
pub data Order { day: Date, boxes: Boxes }

pub data Farm {
  fields: List<Field>,
  journal: Journal,
  schedule: Schedule,
  ages: Ages = Ages {},
  ratio: Ratio = 1.20,
  order: Order? = none,
  // The last few bunches through the shed, newest last. They're in the journal too.
  recent: List<Line> = [],
  is_sample: Bool = false,
  // Another tab may still name a field that's gone, so new fields get ids above this one.
  highest_former_id: u32 = 0,
  // It's new each time that the farm is replaced, since two farms' fields may have the same ids.
  edition: Text = "",
  // Closing writes nothing in the journal, so what's unfound follows every later change to that.
  closings: Closings = Map(),
  // The forecast learns from no ribbon up to this one, since the export ages have changed.
  last_excluded: Week? = none,
}

// A farm once had a single cycle of colors, saved as "cycle". The schedule took its place and keeps
// that name, so that older saves and backups still open.
pub Farm is Json { schedule as "cycle" }

// No two fields share an account, every record belongs to a field, and tagging can be corrected.
pub fn Farm.is_sound(self) -> Bool {
  @is_sound_but_for_strays() and every line, _ in @journal.lines { @has_field(line.lot.field) }
}

// A stray is a record whose field is gone. An earlier version of the page could save one.
pub fn Farm.is_sound_but_for_strays(self) -> Bool {
  has_distinct_ids(@fields) and is_tagged_on_mondays(@journal)
}

fn has_distinct_ids(fields: [Field]) -> Bool {
  every later in 0..fields.size {
    every earlier in 0..later { fields[earlier].id != fields[later].id }
  }
}

fn is_tagged_on_mondays(journal: Journal) -> Bool {
  every line, _ in journal.lines {
    line.event != :tagged or line.day == monday_of(line.lot.week)
  }
}

pub fn Farm.empty() -> Farm {
  claim result.is_sound()

  Farm { fields: [], journal: Journal(), schedule: Schedule(Cycle.usual()) }
}

pub fn Farm.ledger(self) -> Ledger { Ledger(@journal, @closings) }

pub fn Farm.has_field(self, id: FieldId) -> Bool { @fields.any(field => field.id == id) }

spec fn Farm.has_used(self, id: FieldId) -> Bool {
  @has_field(id) or @has_records(id) or u32(id) <= @highest_former_id
}

spec fn keeps_used_ids(later: Farm, earlier: Farm) -> Bool {
  every id: FieldId {
    if earlier.has_used(id) { later.has_used(id) }
  }
}

pub fn Farm.highest_id(self) -> u32 {
  claim @has_used(FieldId(result))
  claim every id: FieldId {
    if @has_used(id) { u32(id) <= result }
  }

  of_fields = @fields.map(field => u32(field.id)).max() else 0
  of_records = @journal.lines.keys().map(line => u32(line.lot.field)).max() else 0
  max(max(of_fields, of_records), @highest_former_id)
}

pub fn Farm.name_of(self, id: FieldId) -> Text {
  @fields.first_where(field => field.id == id)?.name else "A removed field"
}

pub table NameProblem | message: Str {
  blank               | "Give the field a name."
  too_long            | "Keep the name to 24 letters, so that it fits its button."
  taken               | "Another field already has that name."
}

fn Farm.checked_name(self, id: FieldId, typed: Str) -> Text {
  name = unicode.trim(typed)
  if name.is_empty() { fail NameProblem.blank }
  if name.char_count() > longest_name { fail NameProblem.too_long }
  if @fields.any(
    other => other.id != id and unicode.name_key(other.name) == unicode.name_key(name)
  ) {
    fail NameProblem.taken
  }

  name
}

pub fn Farm.add_field(edit self, name: Str) {
  claim if old @is_sound() { @is_sound() }
  claim identical(self, Farm { ..old self, fields: @fields })
  claim if fails { @fields == old @fields } else { @fields[..@fields.size - 1] == old @fields }

  // It inherits no records, and no taps that were meant for a field that's gone.
  spec earlier = old self
  claim if succeeds { not earlier.has_used(@fields[@fields.size - 1].id) }

  id = FieldId(@highest_id() + 1)
  @fields.push(Field { id, name: @checked_name(id, name) })
}

pub fn Farm.rename_field(edit self, id: FieldId, name: Str) {
  claim if old @is_sound() { @is_sound() }
  claim identical(self, Farm { ..old self, fields: @fields })
  claim @fields.map(field => field.id) == (old @fields).map(field => field.id)

  checked = @checked_name(id, name)
  if edit @fields.first_where(it => it.id == id) is some(field) { field.name = checked }
}

pub fn Farm.has_records(self, id: FieldId) -> Bool {
  @journal.lines.any((line, _) => line.lot.field == id)
}

// A field that has records stays, or its bunches would drop out of the account.
pub fn Farm.remove_field(edit self, id: FieldId) {
  claim if old @is_sound() { @is_sound() }
  claim identical(self, Farm { ..old self, fields: @fields, highest_former_id: @highest_former_id })
  claim keeps_used_ids(self, old self)
  claim every line, _ in @journal.lines {
    @has_field(line.lot.field) == old @has_field(line.lot.field)
  }

  if @has_records(id) { return }
  @highest_former_id = @highest_id()
  @fields.retain(field => field.id != id)
}

// This replaces the lot's figure, so a sheet that's entered twice isn't counted twice.
pub fn Farm.set_tagged(edit self, lot: Lot, bunches: Bunches) {
  claim if old @is_sound() { @is_sound() }
  claim identical(self, Farm { ..old self, journal: @journal })
  claim if not @has_field(lot.field) {
    identical(self, old self)
  } else if is_tagged_on_mondays(old @journal) {
    has_risen(@journal, old @journal, lot, Rise { tagged: bunches - tagged_in(old @journal, lot) })
  }

  if not @has_field(lot.field) { return }
  proof tagging_is_on_one_line(@journal, lot)
  @journal.set(Line { day: monday_of(lot.week), lot, event: :tagged }, u32(bunches))
}

proof fn tagging_is_on_one_line(journal: Journal, lot: Lot) {
  spec line = Line { day: monday_of(lot.week), lot, event: :tagged }
  claim if is_tagged_on_mondays(journal) { tagged_in(journal, lot) == journal.bunches(line) }

  map_sum_without(
    journal.lines.entry_list(),
    line,
    it => if it.key.lot == lot and it.key.event is :tagged { Int(it.value) } else { 0 },
  )
}

pub fn Farm.report_loss(edit self, lot: Lot, cause: Cause, bunches: Bunches, today: Date) {
  claim if old @is_sound() { @is_sound() }
  claim identical(self, Farm { ..old self, journal: @journal })

  // All of it is recorded, even beyond what's hanging, so that an excess shows.
  claim if @has_field(lot.field) {
    has_risen(@journal, old @journal, lot, Rise { lost: bunches })
      and has_gained(@journal, old @journal, Line { day: today, lot, event: :lost(cause) }, bunches)
  } else {
    identical(self, old self)
  }

  if not @has_field(lot.field) { return }
  @journal.add(Line { day: today, lot, event: :lost(cause) }, u32(bunches))
}

pub fn Farm.is_excluded(self, week: Int) -> Bool { @last_excluded is some(last) and week <= last }

pub fn Farm.change_ages(edit self, ages: Ages, now: Week) {
  claim identical(self, Farm { ..old self, ages, last_excluded: @last_excluded })

  // New export ages exclude each ribbon that isn't younger than both, and none is brought back.
  spec is_new = ages.first != old @ages.first or ages.last != old @ages.last
  claim every week: Week {
    is_younger = now - week < ages.first and now - week < old @ages.first
    @is_excluded(week) == ((old self).is_excluded(week) or (is_new and not is_younger))
  }

  // The forecast never again learns from a ribbon that had reached the earlier export ages.
  claim if is_new {
    every week: Week {
      every later: Week {
        if now - week >= old @ages.first { not is_learned_from(self, week, later) }
      }
    }
  }

  if (ages.first, ages.last) != (@ages.first, @ages.last)
      and Week.of(now - min(ages.first, @ages.first)) is some(youngest)
      and not @is_excluded(youngest) {
    @last_excluded = youngest
  }

  @ages = ages
}

pub data Unwarned {}

// The cycle applies from the week `first` on, or with none, to every week. It fails if that would
// displace a change that isn't among those `warned_of`, as one that another tab has just saved.
pub fn Farm.change_colors(edit self, first: Week?, cycle: Cycle, warned_of: [Change] = []) {
  // No saved change is removed or altered, unless the owner was warned of it.
  claim every saved in old @schedule.changes {
    @schedule.changes.has(saved) or warned_of.has(saved)
  }

  // Fruit that was tagged before the change keeps its color, and no count moves.
  claim every week: Week {
    is_kept = fails or (first is some(start) and week < start)
    @schedule.ribbon_of(week)
      == (if is_kept { (old @schedule).ribbon_of(week) } else { cycle.ribbon_of(week) })
  }

  claim identical(self, Farm { ..old self, schedule: @schedule })
  claim if fails { identical(self, old self) }
  claim succeeds == every it: Change {
    if is_displaced(it, old @schedule, first, cycle) { warned_of.has(it) }
  }

  trial = @schedule.try_change(first, cycle)
  if trial.displaced.any(it => not warned_of.has(it)) { fail Unwarned {} }
  @schedule = trial.schedule
}

// Swaps in another farm, for someone who has agreed to lose the one that they'd `seen`.
pub fn Farm.replace(edit self, seen: Farm, replacement: Farm) -> Bool {
  // Nothing is erased that they weren't asked about.
  claim result == (old self == seen)
  claim if result {
    identical(self, Farm { ..replacement, highest_former_id: @highest_former_id })
  } else {
    identical(self, old self)
  }

  claim keeps_used_ids(self, old self)
  claim if result { keeps_used_ids(self, replacement) }

  if self != seen { return false }
  self = Farm {
    ..replacement,
    highest_former_id: max(@highest_id(), replacement.highest_former_id),
  }

  true
}

// An order is for one day, and doesn't carry over.
pub fn Farm.boxes_ordered(self, today: Date) -> Boxes? {
  if @order is some(placed) and placed.day == today { placed.boxes } else { none }
}
