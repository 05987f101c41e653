// A farm as a file, to keep or to move to another device.
import json
import ./farm { Farm, Field }
import ./weeks { monday_of }

// Ids only ever go up, even from one farm to the next, so a backup has to leave room for more.
const id_limit = 1_000_000_000

pub fn write(saved: Farm) -> Text { json.encode(saved) }

// It's none unless the file holds a farm that hangs together, or would once its stray records had
// a field, since it may have been edited by hand.
pub fn read(text: Str) -> Farm? {
  // Strays are no reason to refuse a farm, which comes back sound and with all its records.
  claim if json.try_decode<Farm>(text) is some(decoded)
      and decoded.is_sound_but_for_strays()
      and decoded.highest_id() < id_limit {
    result is some(restored) and restored.is_sound() and has_only_gained_fields(restored, decoded)
  } else {
    result is none
  }

  var found = try json.try_decode<Farm>(text)
  ids = Set.of(found.fields.map(field => field.id))
  if ids.size < found.fields.size or found.highest_id() >= id_limit { return none }
  for line, _ in found.journal.lines {
    // Tagging that's dated any other day couldn't be corrected.
    if line.event == :tagged and line.day != monday_of(line.lot.week) { return none }
  }

  found.fields += fields_for_strays(found)
  found
}

// One for each field that's gone but still has records.
fn fields_for_strays(saved: Farm) -> List<Field> {
  claim result.all_distinct(field => field.id)
  claim every field in result {
    saved.has_records(field.id) and not saved.has_field(field.id)
  }

  claim every line, _ in saved.journal.lines {
    saved.has_field(line.lot.field) or result.any(field => field.id == line.lot.field)
  }

  Set.of(saved.journal.lines.keys().map(line => line.lot.field))
    .filter(id => not saved.has_field(id))
    .map(id => Field { id, name: "Removed field {id}" })
}

spec fn has_only_gained_fields(later: Farm, earlier: Farm) -> Bool {
  identical(later, Farm { ..earlier, fields: later.fields })
    and later.fields.size >= earlier.fields.size
    and later.fields[..earlier.fields.size] == earlier.fields
    and if earlier.is_sound() { identical(later, earlier) }
}
