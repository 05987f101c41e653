// What the clerk is asked when a color could mean more than one week.
import widgets/dialog
import ../rules/journal { Lot }
import ../rules/weeks { Week }
import ../state/station { Doubt }
import ../state/store
import ./labels { ribbon_of }
import ./prompt { ReplacedAlert }
import ./week_button { WeekButton }

// The answer is none if the bunch isn't to be counted. `ahead` has the week of each bunch that will
// be counted in this field before it, and isn't yet.
pub view Question(
  doubt: Doubt,
  on.answer: Lot?,
  children: view(),
  is_rejected: Bool = false,
  is_stale: Bool = false,
  ahead: [Week] = [],
  decline: Str = "Don't count it",
) {
  var is_ready = false

  // A clerk who's tapping quickly would otherwise answer with the tap meant for the next bunch.
  task let_taps_pass {
    await sleep(400ms)
    @is_ready = true
  }

  <dialog.AlertDialog aria-label="Which week?" on.close={on.answer(none)}>
    <div class="stack">
      // The focus starts on no answer, so that a key pressed in haste doesn't choose one.
      <h2 tabindex="-1" autofocus>"Which week is this bunch from?"</h2>
      children()
      if is_stale {
        <ReplacedAlert so="no answer will count this bunch"/>
      } else {
        <p class="muted">
          "{ribbon_of(doubt.possible[0]).label} could mean {doubt.possible.size} weeks in "
          "{store.farm.name_of(doubt.field)}. An older bunch has rounder fingers and a faded ribbon."
        </p>
      }
      for week in doubt.possible {
        lot = Lot { field: doubt.field, week }
        <WeekButton
          lot={lot}
          is_rejected={is_rejected}
          is_ready={@is_ready}
          spoken_for={ahead.count(it => it == week)}
          on.choose={on.answer(lot)}
        />
      }
      <button class="ghost" disabled={not @is_ready} on.click={on.answer(none)}>{decline}</button>
    </div>
  </dialog.AlertDialog>
}
