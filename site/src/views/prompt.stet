// A dialog is about the records as they stood when it opened, and another tab may replace the farm
// while it waits. This is how every dialog notices that, and says so.
//
// The shed's three prompts differ in these ways:
//
//                        After Back     At first        Once the farm is replaced
//     A tap's question   still there    waits a moment  an answer closes it, and counts nothing
//     Found late         still there    ready at once   an answer closes it, and moves nothing
//     Wrong field        gone           ready at once   Move is disabled, and any question goes
//
// Wrong field's questions wait a moment too. If this tab replaces the farm itself, a tap's question
// is dropped, and Found late stays.
import ../state/store

// Remembers which farm was in use when it began, or last looked.
pub helper farm_watch() {
  var edition = store.farm.edition

  // Nothing that was meant for that farm can be recorded any more.
  pub live is_stale = not store.is_in_use(@edition)

  // A tab with unsaved changes goes on showing that farm, even when it's stale.
  pub live is_shown = @edition == store.farm.edition

  pub fn look_again() { @edition = store.farm.edition }
}

// Holds what the clerk is being asked about. It's a copy, since another tab may go on counting.
pub helper prompt<T: Copy + Owned>() {
  pub var subject: T? = none

  live farm = farm_watch()
  pub live is_stale = @farm.is_stale
  pub live is_farm_shown = @farm.is_shown

  // With none, there's nothing to ask.
  pub fn open(about: T?) {
    @farm.look_again()
    @subject = about
  }

  pub fn close() { @subject = none }
}

pub view ReplacedAlert(so: Str) {
  <p class="alert danger" role="alert">"Another tab has replaced the farm, so {so}."</p>
}
