// Moves the last bunch to a closed week of its color, when it turns out to be an old one.
import widgets/dialog
import ../rules/journal { Line, Lot }
import ../rules/resolve { late_weeks }
import ../rules/shed
import ../rules/weeks { Week }
import ../state/clock
import ../state/station
import ../state/store
import ./labels { ribbon_of }
import ./question { Choice }

data Offer { edition: Text, bunch: Line, on_its_line: u32, weeks: List<Week> }

live offer = offer_for_last_bunch()

// The offer as it stood when the clerk asked, since another tab may go on counting.
var asked: Offer? = none

fn offer_for_last_bunch() -> Offer? {
  bunch = try shed.last_bunch(store.farm, clock.today)
  weeks = late_weeks(store.accounts, store.farm.schedule, bunch.lot, clock.now)
  if weeks.is_empty() { return none }
  Offer {
    edition: store.farm.edition,
    bunch,
    on_its_line: store.farm.journal.bunches(bunch),
    weeks,
  }
}

pub fn ask() { @asked = @offer }

fn choose(week: Week) {
  Offer { edition, bunch, on_its_line, .. } = @asked else return
  @asked = none
  if store.is_in_use(edition) { station.find_late(bunch, on_its_line, week) }
}

pub view FoundLate() {
  if @offer is not none {
    <button class="found-late" on.click={ask()}>"Found late"</button>
  }
  if @asked is some(asked) {
    <dialog.AlertDialog aria-label="Found late" on.close={@asked = none}>
      <div class="stack">
        <h2 tabindex="-1" autofocus>"Which closed week is it from?"</h2>
        if store.is_in_use(asked.edition) {
          <p class="muted">
            "This {ribbon_of(asked.bunch.lot.week).label} bunch from {store.farm.name_of(asked.bunch.lot.field)} "
            "will move there, with any reason for rejection."
          </p>
        } else {
          <p class="alert danger" role="alert">
            "Another tab has replaced the farm, so this bunch can't be moved."
          </p>
        }
        for week in asked.weeks {
          <Choice
            lot={Lot { field: asked.bunch.lot.field, week }}
            is_rejected={asked.bunch.event is :rejected(_)}
            on.choose={choose(week)}
          />
        }
        <button class="ghost" on.click={@asked = none}>"Cancel"</button>
      </div>
    </dialog.AlertDialog>
  }
}
