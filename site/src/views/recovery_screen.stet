// Which fields lose fruit, going by the ribbons that are closed.
import fields
import icons { Icon }
import locale
import extra/data_table { Query, column }
import ../rules/recovery { Tally, latest_closed, worst_first }
import ../rules/weeks { Week, monday_of }
import ../state/clock
import ../state/store
import ./closings { Closings }
import ./frame { Frame }
import ./labels { RibbonTag, ribbon_text, ribbons_text }

// The ribbons that a report covers, newest first.
data Scope { key id: Text, label: Text, weeks: List<Week> }

live latest = [4, 13, 52].map(count => Scope {
  id: "latest-{count}",
  label: "Latest {count} closed ribbons",
  weeks: latest_closed(store.farm.closings, count),
})

live singles = latest_closed(store.farm.closings, store.farm.closings.size)
  .map(week => Scope { id: "week-{week}", label: ribbon_text(week), weeks: [week] })

live scopes = @latest + @singles

pub view RecoveryScreen() at "/recovery" in Frame {
  <title>"Recovery · Banana Ribbon Count"</title>
  <header>
    <hgroup>
      <h1>"Recovery"</h1>
      <p>"{locale.date(clock.today)}: how much of each field's tagged fruit was harvested."</p>
    </hgroup>
    <a class="button screen-only" href="#closings">"Close or reopen"</a>
    <button class="screen-only" on.click={Window.print()}>
      <Icon name={icons.printer}/>"Print"
    </button>
  </header>
  if store.farm.closings.is_empty() {
    <p class="empty">"No ribbon is closed yet, so there's nothing to report."</p>
  } else {
    <Report/>
  }
  <Closings/>
}

view Report() {
  var chosen: Text? = none

  // It starts on the latest 4, and goes back to them if the chosen ribbon is reopened.
  live scope = @scopes.first_where(it => it.id == @chosen) else @scopes[0]

  <div class="report stack">
    <label class="screen-only">
      "Report on"
      <select value={@scope.id} on.change={@chosen = value}>
        for choice in @scopes { <option value={choice.id}>{choice.label}</option> }
      </select>
    </label>
    <Coverage weeks={@scope.weeks}/>
    <ByField weeks={@scope.weeks}/>
    <div class="row covered" role="group" aria-label="Ribbons covered">
      for week in @scope.weeks.reversed() { <RibbonTag week={week}/> }
    </div>
    <p class="muted">
      "Rejected and overage bunches are harvested. No field's week counts toward recovery for more "
      "than was tagged there."
    </p>
  </div>
}

view Coverage(weeks: [Week]) {
  (some(newest), some(oldest)) = (weeks.first(), weeks.last()) else return

  <p class="coverage">
    "This covers {ribbons_text(weeks.size)}, tagged in the "
    if newest == oldest {
      "week of {locale.date(monday_of(newest))}."
    } else {
      "weeks of {locale.date(monday_of(oldest))} to {locale.date(monday_of(newest))}."
    }
  </p>
}

data Row { id: Text, name: Text, tally: Tally }

Row is fields.Fields

const whole_farm = "farm"

// The rows come in their own order, which a click on a heading mustn't upset.
const columns = [
  column("name", "Field", sortable: false),
  column("recovery", "Recovery", numeric: true, has_data: false),
  column("tagged", "Tagged", numeric: true, has_data: false),
  column("harvested", "Harvested", numeric: true, has_data: false),
  column("reported_lost", "Reported lost", numeric: true, has_data: false),
  column("unfound", "Unfound", numeric: true, has_data: false),
  column("excess", "Excess", numeric: true, has_data: false),
]

fn percent(tally: Tally) -> Text {
  tenths = tally.recovery() else return "–"
  "{tenths / 10}.{tenths % 10}%"
}

fn cell_text(row: Row, name: Str) -> Text {
  match name {
    "recovery" => percent(row.tally)
    "tagged" => row.tally.tagged.with_commas()
    "harvested" => row.tally.harvested.with_commas()
    "reported_lost" => row.tally.reported_lost.with_commas()
    "unfound" => row.tally.unfound.with_commas()
    "excess" => row.tally.excess.with_commas()
    else => row.name
  }
}

view ByField(weeks: [Week]) {
  live rows = worst_first(store.farm.fields, store.accounts, weeks)
      .map(it => Row { id: "{it.field.id}", name: it.field.name, tally: it.tally })
    + [Row { id: whole_farm, name: "Whole farm", tally: Tally.of(store.accounts, weeks, none) }]

  // They're all on one page, so that they're all printed.
  live table = data_table.table(@rows, row => row.id, columns, Query { page_size: @rows.size })

  <data_table.Table table={@table} label="Recovery by field" cards={false} class="pin-first">
    view cell(row, name) {
      <span
        class.strong={row.id == whole_farm or name == "recovery"}
        class.warning={name == "excess" and row.tally.excess > 0}
      >
        {cell_text(row, name)}
      </span>
    }
  </data_table.Table>
}
