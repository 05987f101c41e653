// The tagging crew's sheet: how many bunches got a week's ribbon in each field.
import ../rules/farm { Bunches }
import ../rules/journal { Lot }
import ../rules/weeks { Week }
import ../state/clock
import ../state/station
import ../state/store
import ./form_dialog { FormDialog }
import ./labels { ClosedNotice, ribbon_text, weeks_text }

const weeks_offered = 26
const mistyped = ".sheet-fields :invalid"

pub view TaggingDialog(first_shown: Week, on.close) {
  var week = first_shown

  // What's typed is kept when another week is chosen, so that many can be entered at one sitting.
  var typed = Map<Lot, Bunches>()
  var was_held_back = false

  live weeks_typed = Set.of(@typed.map((lot, _) => lot.week)).size

  fn shown(lot: Lot) -> Bunches? {
    count = @typed.get(lot) else try Bunches.of(store.accounts.balance(lot).tagged)
    if count > 0 { count } else { none }
  }

  // A figure that doesn't read is only in its field, and would vanish with it.
  fn choose(chosen: Week) {
    @was_held_back = not Window.find(mistyped, "").is_empty()
    if @was_held_back { Window.focus_match(mistyped, 0) } else { @week = chosen }
  }

  <FormDialog
    title="Bunches tagged"
    on.save={
      station.set_tagged(@typed)
      on.close()
    }
    on.close={on.close()}
  >
    <label>
      "Week"
      <select value={@week} on.change={choose(value)}>
        for choice in reverse min(first_shown, clock.now - weeks_offered)..=max(
          first_shown, clock.now,
        ) {
          <option value={choice}>{ribbon_text(choice)}</option>
        }
      </select>
    </label>
    <ClosedNotice week={@week}/>
    <div class="sheet-fields">
      for lot in store.farm.fields.map(field => Lot { field: field.id, week: @week }) key lot {
        <label>
          {store.farm.name_of(lot.field)}
          <input
            inputmode="numeric"
            placeholder="0"
            value={shown(lot)}
            on.change={@typed[lot] = value else 0}
          />
        </label>
      }
    </div>
    if @was_held_back {
      <p class="alert danger" role="alert">"Correct the figure before you choose another week."</p>
    }
    <p class="muted">
      "You can fill in several weeks before you save. For one that was partly cut before you began "
      "counting, give what was still hanging."
    </p>
    <p role="status">"You've changed {weeks_text(@weeks_typed)}."</p>
  </FormDialog>
}
