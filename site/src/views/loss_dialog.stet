// Reports bunches that will never reach the shed.
import ../rules/farm { Bunches }
import ../rules/journal { Cause, Lot }
import ../state/station
import ../state/store
import ./form_dialog { FormDialog }
import ./labels { ClosedNotice, RibbonTag, bunches_text, left_word }

type Loss = Bunches where it >= 1, "Give a whole number, from 1 to 99,999."

// A write-off starts from all that's hanging, since it follows a search that found nothing.
pub view LossDialog(lot: Lot, on.close, is_write_off: Bool = false) {
  live left = store.accounts.balance(lot).left()
  live state = left_word(lot.week)

  var bunches: Loss? = if is_write_off { Loss.of(@left) } else { none }
  var cause: Cause = if is_write_off { :not_found } else { :wind }

  fn save() {
    station.report_loss(lot, @cause, @bunches else return)
    on.close()
  }

  <FormDialog title="Report a loss" accept="Record loss" on.save={save()} on.close={on.close()}>
    <p>
      <RibbonTag week={lot.week}/>
      " {store.farm.name_of(lot.field)} has {bunches_text(@left)} {@state}."
    </p>
    <ClosedNotice week={lot.week}/>
    <label>
      "Bunches lost" <input required autofocus inputmode="numeric" value={edit @bunches}/>
    </label>
    <label>
      "Cause"
      <select value={edit @cause}>
        for choice in Cause.all { <option value={choice.name}>{choice.label}</option> }
      </select>
    </label>
    if @bunches is some(lost) and lost > @left {
      <p class="alert warning" role="status">
        "That's {lost - @left} more than are {@state}, which the ledger will flag."
      </p>
    }
  </FormDialog>
}
