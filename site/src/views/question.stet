// What the clerk is asked when a color could mean more than one week.
import widgets/dialog
import ../rules/ages { Stage }
import ../rules/journal { Lot }
import ../rules/weeks { Week }
import ../state/clock
import ../state/station { Doubt }
import ../state/store
import ./labels { RibbonTag, left_word, ribbon_of, weeks_text }

// The answer is none if the bunch isn't to be counted. `ahead` has the week of each bunch that will
// be counted in this field before it, and isn't yet.
pub view Question(
  doubt: Doubt,
  is_rejected: Bool,
  on.answer: Lot?,
  children: view(),
  ahead: [Week] = [],
  decline: Str = "Don't count it",
) {
  var is_ready = false

  // A clerk who's tapping quickly would otherwise answer with the tap meant for the next bunch.
  task let_taps_pass {
    await sleep(400ms)
    @is_ready = true
  }

  <dialog.AlertDialog aria-label="Which week?" on.close={on.answer(none)}>
    <div class="stack">
      // The focus starts on no answer, so that a key pressed in haste doesn't choose one.
      <h2 tabindex="-1" autofocus>"Which week is this bunch from?"</h2>
      children()
      if store.is_in_use(doubt.edition) {
        <p class="muted">
          "{ribbon_of(doubt.possible[0]).label} could mean {doubt.possible.size} weeks in "
          "{store.farm.name_of(doubt.field)}. An older bunch has rounder fingers and a faded ribbon."
        </p>
      } else {
        <p class="alert danger" role="alert">
          "Another tab has replaced the farm, so no answer will count this bunch."
        </p>
      }
      for week in doubt.possible {
        lot = Lot { field: doubt.field, week }
        <Choice
          lot={lot}
          is_rejected={is_rejected}
          is_ready={@is_ready}
          spoken_for={ahead.count(it => it == week)}
          on.choose={on.answer(lot)}
        />
      }
      <button class="ghost" disabled={not @is_ready} on.click={on.answer(none)}>{decline}</button>
    </div>
  </dialog.AlertDialog>
}

table consequence(stage: Stage, is_rejected: Bool) -> Str {
  :growing             | _     => "Too young for the order"
  :ready or :last_week | false => "Counts toward the order"
  :ready or :last_week | true  => "Rejected, so not for the order"
  :overage             | _     => "Overage, so not for the order"
}

pub view Choice(
  lot: Lot,
  is_rejected: Bool,
  on.choose,
  is_ready: Bool = true,
  spoken_for: Int = 0,
) {
  live age = clock.now - lot.week
  live stage = store.farm.ages.stage(@age)
  live left = max(store.accounts.balance(lot).left() - spoken_for, 0)

  <button class="choice" disabled={not is_ready} on.click={on.choose()}>
    <RibbonTag week={lot.week}/>
    <span>
      <b>"{weeks_text(@age)} old"</b>
      <small>"{consequence(@stage, is_rejected)} · {@left} {left_word(lot.week)}"</small>
    </span>
  </button>
}
