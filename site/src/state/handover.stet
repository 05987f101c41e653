// Carries the chosen field across a reload. It's written only as the page goes, and is read once.
// A page that's killed then leaves nothing, where a saved choice could come back out of date.
import json { Json }
import ../rules/journal { FieldId }

pub data Choice { edition: Text, field: FieldId }

Choice is Json

data Note { choice: Choice, left_at: Moment }

Note is Json

const key = "chosen-field"

// A crash can bring back a note that was already read, but takes longer than a reload does.
const longest_reload = 30s

pub fn leave(choice: Choice) {
  // If there's no room, a field has to be chosen again.
  _ = Storage.set(:session, key, json.encode(Note { choice, left_at: Clock.now() }))
}

pub fn withdraw() { _ = Storage.set(:session, key, none) }

pub fn receive() -> Choice? {
  text = try Storage.get(:session, key)
  withdraw()
  note = try json.try_decode<Note>(text)
  if Clock.now() - note.left_at <= longest_reload { note.choice } else { none }
}
