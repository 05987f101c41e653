// Every day's bunches and losses, where a mistake that Undo can't reach is put right.
import fields
import locale
import time { Date }
import extra/data_table { DataTable, column }
import ../rules/journal { Event, Line, Lot }
import ../rules/weeks { Week, week_of }
import ../state/station
import ../state/store
import ./form_dialog { FormDialog }
import ./frame { Frame }
import ./labels { RibbonTag, bunches_text, ribbon_of, weeks_text }

data Row {
  id: Text,
  day: Date,
  field: Text,
  ribbon: Text,
  age: Int,
  what: Text,
  bunches: Int,
  week: Week,
  // Unfound bunches are on no line of the journal, so they can't be taken back.
  line: Line?,
}

Row is fields.Fields

const columns = [
  column("day", "Day"),
  column("field", "Field", filter: true),
  column("ribbon", "Ribbon", filter: true),
  column("age", "Age then"),
  column("what", "What happened", filter: true),
  column("bunches", "Bunches"),
  data_table.actions_column("Actions", width: 120),
]

fn describe(what: Event) -> Text {
  match what {
    :tagged => "Tagged"
    :passed => "Harvested"
    :rejected(defect) => "Rejected: {defect.label.lower_ascii()}"
    :lost(cause) => "Lost: {cause.label.lower_ascii()}"
  }
}

fn row_for(day: Date, lot: Lot, what: Str, bunches: Int, line: Line?) -> Row {
  Row {
    id: "{day}/{lot.field}/{lot.week}/{what}",
    day,
    field: store.farm.name_of(lot.field),
    ribbon: ribbon_of(lot.week).label,
    age: week_of(day) - lot.week,
    what,
    bunches,
    week: lot.week,
    line,
  }
}

fn recorded_row(line: Line, bunches: Int) -> Row? {
  if line.event == :tagged { return none }
  row_for(line.day, line.lot, describe(line.event), bunches, line)
}

fn unfound_row(lot: Lot, bunches: Int) -> Row? {
  if bunches == 0 { return none }
  row_for(store.farm.closings[lot.week], lot, "Unfound", bunches, none)
}

pub view LogScreen() at "/log" in Frame {
  var correcting: Line? = none

  live rows = store.farm.journal.lines.filter_map((line, bunches) => recorded_row(line, bunches))
    + store.accounts.lots.filter_map((lot, balance) => unfound_row(lot, balance.unfound()))
  live table = data_table.table(@rows, row => row.id, columns, default_sort: "-day,field,-age")

  <title>"Log · Banana Ribbon Count"</title>
  <header>
    <hgroup>
      <h1>"Log"</h1>
      <p>
        "What reached the shed or was lost, day by day. These rows hold "
        <b>{bunches_text(@table.matching_rows().sum(row => row.bunches))}</b>"."
      </p>
    </hgroup>
  </header>
  <DataTable
    table={@table}
    label="Harvests and losses"
    empty="Nothing has been harvested or lost yet."
  >
    view cell(row, name) {
      match name {
        "day" => "{locale.date(row.day)}"
        "ribbon" => <RibbonTag week={row.week}/>
        "age" => "{weeks_text(row.age)}"
        "actions" => if row.line is some(line) {
          <button class="small" on.click={@correcting = line}>"Take back"</button>
        }
        else => "{@table.cell_text(row, name)}"
      }
    }
  </DataTable>
  if @correcting is some(line) {
    <TakeBackDialog line={line} on.close={@correcting = none}/>
  }
}

view TakeBackDialog(line: Line, on.close) {
  var bunches: u32? = 1
  var was_refused = false

  live recorded = store.farm.journal.bunches(line)

  fn save() {
    count = @bunches else return
    if count > 0 and station.take_back(line, count) is :done(_) {
      on.close()
    } else {
      @was_refused = true
    }
  }

  <FormDialog title="Take back a mistake" on.save={save()} on.close={on.close()}>
    <p>
      <RibbonTag week={line.lot.week}/>
      " {store.farm.name_of(line.lot.field)}, {locale.date(line.day)}"
    </p>
    <p>"{describe(line.event)}, {bunches_text(@recorded)}."</p>
    <label>
      "Bunches to take back" <input required autofocus inputmode="numeric" value={edit @bunches}/>
    </label>
    if @was_refused {
      <p class="alert danger" role="alert">"Give a number from 1 to {@recorded}."</p>
    }
  </FormDialog>
}
