// The bunch that was just counted, with the buttons that reject it or take it back.
import icons { Icon }
import widgets/toasts
import ../rules/journal { Defect, Line }
import ../rules/order { Fate, fate_of }
import ../rules/shed
import ../state/clock
import ../state/station
import ../state/store
import ./cableway { Cableway }
import ./found_late { FoundLate }
import ./labels { RibbonTag, ribbon_of, weeks_text }
import ./wrong_field { WrongField }

live last = shed.last_bunch(store.farm, clock.today)

// Giving the same reason again withdraws it.
pub fn toggle(defect: Defect) {
  station.grade_last(if is_rejected_for(defect) { none } else { defect })
}

fn is_rejected_for(defect: Defect) -> Bool { @last?.event == :rejected(defect) }

pub fn undo() {
  :done(some(line)) = station.undo_last() else return
  toasts.show(
    "Took back one bunch: {ribbon_of(line.lot.week).label}, {store.farm.name_of(line.lot.field)}."
  )
}

pub view LastBunch() {
  <div class="card stack">
    <Cableway/>
    <div class="latest">
      <div class="verdict" role="status">
        if @last is some(line) {
          <Verdict line={line}/>
        } else {
          <p class="muted">"Waiting for a bunch."</p>
        }
      </div>
      <FoundLate/>
      <WrongField/>
      <button class="undo" disabled={@last is none} on.click={undo()}>
        <Icon name={icons.undo_2}/>"Undo"
      </button>
    </div>
    <div class="defects" role="group" aria-label="Reject this bunch">
      <span class="muted">"Reject it:"</span>
      for defect in Defect.all {
        <button
          aria-pressed={is_rejected_for(defect)}
          disabled={@last is none}
          on.click={toggle(defect)}
        >
          {defect.label}
        </button>
      }
    </div>
  </div>
}

view Verdict(line: Line) {
  fate: Fate = fate_of(line, store.farm.ages) else return
  excess = store.accounts.balance(line.lot).excess()

  <b data-fate={fate.name}>{fate.label}</b>
  <RibbonTag week={line.lot.week}/>
  <span>"{store.farm.name_of(line.lot.field)}, {weeks_text(line.age())} old"</span>
  if excess > 0 {
    <span class="badge warning">"{excess} more than tagged"</span>
  }
}
