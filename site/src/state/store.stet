// The farm, as this browser saves it and its tabs share it. Views read it here, and change it
// through station.stet.
import browser
import json
import page
import storage
import ../rules/farm { Farm }
import ../rules/sample { sample_farm }
import ./clock
import ./outcome { Outcome, refuse }

const key = "farm"

// The area :unsent outlasts a crash, so a power cut in the shed doesn't lose the last minute's
// taps.
live slot = storage.slot(key, sample_farm(clock.today), area: :unsent, shows_notice: false)

pub live farm = @slot.value
pub live accounts = @farm.ledger()
pub live has_save_failed = @slot.has_failed

// Each rule is proved to keep this. Here it's tested of whatever a handler does.
tested claim @farm.is_sound()

internal fn has_saved_farm() -> Bool { @slot.found is not none }

// There's then no farm, and `farm` is only a stand-in. A save can fail over such records only after
// someone has agreed to replace them, and `farm` is then the replacement.
pub live is_unreadable = @slot.is_unreadable and not @slot.has_failed

// While a save has failed, the slot keeps its own farm, even if another tab replaces the one that's
// saved. This tab's can then never be saved.
pub var is_left_behind = false
var saved_edition = @farm.edition

live other_tabs = storage.watch(key, on.outside_change: catch_up())

// A tab that was frozen hasn't heard what has become of the records, so each change asks too.
fn catch_up() {
  @slot.read_again()
  if not @has_save_failed { @saved_edition = @farm.edition }
  @is_left_behind = @has_save_failed
    and Storage.get(:unsent, key) is some(text)
    and json.try_decode<Farm>(text) is some(saved)
    and saved.edition != @saved_edition
}

// Whether what was meant for a farm of this edition can still be recorded.
pub fn is_in_use(edition: Str) -> Bool { edition == @farm.edition and not @is_left_behind }

// The router's own question would be asked between screens too, where nothing is lost.
task guard_unsaved {
  run while @has_save_failed

  window.on_beforeunload(event => event.prevent_default())
  await until not @has_save_failed
}

// Every change but a replacement comes through here.
internal fn change<R: Owned, E>(make_change: pure fn(edit Farm) -> R fails E) -> Outcome<R>
    fails E {
  shown = @farm.edition
  catch_up()
  if @is_unreadable { return refuse(:unreadable) }
  if @is_left_behind { return refuse(:farm_replaced) }
  answer = @slot.change(it => if it.edition == shown { some(make_change(edit it)) } else { none })
  :done(answer else return refuse(:farm_replaced))
}

// The text that's saved, if it can't be read.
pub fn unreadable_text() -> Text? {
  if @is_unreadable { Storage.get(:unsent, key) } else { none }
}

// What someone is asked about before it's replaced.
pub data Records { farm: Farm, unreadable: Text? }

pub fn records() -> Records { Records { farm: @farm, unreadable: unreadable_text() } }

// Returns false if the records are no longer the ones that were `seen`.
internal fn replace(seen: Records, replacement: Farm) -> Bool {
  catch_up()
  if @is_left_behind or unreadable_text() != seen.unreadable { return false }
  fresh = Farm { ..replacement, edition: page.uuid() }
  if not @slot.change(it => it.replace(seen.farm, fresh)) { return false }

  // The slot won't save over unreadable text without keeping a copy, and there may be no room.
  if seen.unreadable is some(text)
      and @has_save_failed
      and Storage.set_if_unchanged(:unsent, key, text, json.encode(@farm)) {
    @slot.set(@farm)
  }

  true
}
