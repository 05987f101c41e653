// The ribbons that are closed or could be, with the buttons that close and reopen them.
import fields
import locale
import time { Date }
import extra/data_table { DataTable, column }
import ../rules/closing { closable_weeks, hanging_in }
import ../rules/weeks { Week, monday_of, number_of }
import ../state/clock
import ../state/station
import ../state/store
import ./form_dialog { FormDialog }
import ./labels { RibbonTag, bunches_text, ribbon_of, ribbons_text, weeks_text }

data Row {
  week: Week,
  ribbon: Text,
  monday: Date,
  age: Int,
  hanging: Int = 0,
  unfound: Int = 0,
  state: Text,
}

Row is fields.Fields

const columns = [
  column("ribbon", "Ribbon"),
  column("monday", "Week of"),
  column("age", "Age"),
  column("hanging", "Hanging"),
  column("unfound", "Unfound"),
  column("state", "Status", filter: true),
  column("buttons", "Change", has_data: false),
]

live closable = closable_weeks(store.farm, clock.now).map(week => week).sorted()

fn row_for(week: Week) -> Row {
  Row {
    week,
    ribbon: ribbon_of(week).label,
    monday: monday_of(week),
    age: clock.now - week,
    state: if store.farm.closings.has(week) { "Closed" } else { "Open" },
  }
}

fn all_rows() -> List<Row> {
  var by_week = Map.of(@closable + store.farm.closings.keys(), week => (week, row_for(week)))
  for lot, balance in store.accounts.lots {
    if edit by_week.get(lot.week) is some(row) {
      row.hanging += balance.hanging()
      row.unfound += balance.unfound()
    }
  }

  by_week.values()
}

pub view Closings() {
  var asking: List<Week>? = none

  live rows = all_rows()
  live table = data_table.table(@rows, row => "{row.week}", columns, default_sort: "age")

  <section id="closings" class="closings stack" tabindex="-1">
    <hgroup>
      <h2>"Close and reopen ribbons"</h2>
      <p>"Close an overage ribbon once the search is over. What still hangs is then unfound."</p>
    </hgroup>
    <DataTable table={@table} label="Ribbons" empty="No week with records is overage yet.">
      view cell(row, name) {
        match name {
          "ribbon" => <RibbonTag week={row.week}/>
          "monday" => "{locale.date(row.monday)}"
          "age" => "{weeks_text(row.age)}"
          "buttons" => <Buttons week={row.week} on.ask={@asking = value}/>
          else => "{@table.cell_text(row, name)}"
        }
      }
    </DataTable>
    if @asking is some(weeks) { <CloseDialog asked={weeks} on.close={@asking = none}/> }
  </section>
}

view Buttons(week: Week, on.ask: List<Week>) {
  live with_older = @closable.filter(other => other <= week)

  <span class="buttons">
    if store.farm.closings.has(week) {
      <button
        class="small"
        aria-label="Reopen week {number_of(week)}"
        on.click={station.reopen_ribbon(week)}
      >
        "Reopen"
      </button>
    } else {
      <button class="small" aria-label="Close week {number_of(week)}" on.click={on.ask([week])}>
        "Close"
      </button>
      if @with_older.size > 1 {
        <button
          class="small"
          aria-label="Close with all older: week {number_of(week)}"
          on.click={on.ask(@with_older)}
        >
          "Close with all older"
        </button>
      }
    }
  </span>
}

// Its figures follow what other tabs do, but it never covers more ribbons than it began with.
view CloseDialog(asked: [Week], on.close) {
  live weeks = asked.filter(week => @closable.has(week))

  <FormDialog
    title="Close {ribbons_text(@weeks.size)}?"
    accept="Close {ribbons_text(@weeks.size)}"
    on.save={
      station.close_ribbons(@weeks)
      on.close()
    }
    on.close={on.close()}
  >
    if (@weeks.first(), @weeks.last()) is (some(oldest), some(newest)) {
      <p>
        <RibbonTag week={oldest}/> if newest != oldest { " to " <RibbonTag week={newest}/> }
      </p>
    }
    <p class="covers">
      "This covers {ribbons_text(@weeks.size)} in every field, with "
      <b>{bunches_text(hanging_in(store.accounts, @weeks))}</b>" hanging."
    </p>
    <p class="muted">
      "Whatever hangs will be unfound, and count as lost. A closed ribbon can be reopened."
    </p>
  </FormDialog>
}
