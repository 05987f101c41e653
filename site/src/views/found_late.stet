// Puts the last bunch down to a closed week of its color, when it turns out to be an old one.
import widgets/dialog
import ../rules/journal { Line, Lot }
import ../rules/resolve { late_weeks }
import ../rules/shed
import ../rules/weeks { Week }
import ../state/clock
import ../state/station
import ../state/store
import ./labels { ribbon_of }
import ./prompt { ReplacedAlert, prompt }
import ./week_button { WeekButton }

// The last bunch, how many its line holds, and the closed weeks that it could be from.
data LateBunch { bunch: Line, on_its_line: u32, weeks: List<Week> }

live candidate = late_bunch()
live asking = prompt<LateBunch>()

fn late_bunch() -> LateBunch? {
  bunch = try shed.last_bunch(store.farm, clock.today)
  weeks = late_weeks(store.accounts, store.farm.schedule, bunch.lot, clock.now)
  if weeks.is_empty() { return none }
  LateBunch { bunch, on_its_line: store.farm.journal.bunches(bunch), weeks }
}

pub fn open() { @asking.open(@candidate) }

fn choose(week: Week) {
  LateBunch { bunch, on_its_line, .. } = @asking.subject else return
  @asking.close()
  if not @asking.is_stale { station.find_late(bunch, on_its_line, week) }
}

pub view FoundLate() {
  if @candidate is not none {
    <button class="found-late" on.click={open()}>"Found late"</button>
  }
  if @asking.subject is some(late) {
    <dialog.AlertDialog aria-label="Found late" on.close={@asking.close()}>
      <div class="stack">
        <h2 tabindex="-1" autofocus>"Which closed week is it from?"</h2>
        if @asking.is_stale {
          <ReplacedAlert so="this bunch can't be moved"/>
        } else {
          <p class="muted">
            "This {ribbon_of(late.bunch.lot.week).label} bunch from {store.farm.name_of(late.bunch.lot.field)} "
            "will move there, with any reason for rejection."
          </p>
        }
        for week in late.weeks {
          <WeekButton
            lot={Lot { field: late.bunch.lot.field, week }}
            is_rejected={late.bunch.event is :rejected(_)}
            on.choose={choose(week)}
          />
        }
        <button class="ghost" on.click={@asking.close()}>"Cancel"</button>
      </div>
    </dialog.AlertDialog>
  }
}
