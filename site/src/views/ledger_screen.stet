// The account of every field and week.
import icons { Icon }
import extra/data_table { DataTable, column }
import widgets/menus
import ../rules/journal { Lot }
import ../rules/ledger_rows { Row, State, Status, rows_of }
import ../rules/weeks { Week, number_of }
import ../state/clock
import ../state/store
import ./frame { Frame }
import ./labels { RibbonTag, weeks_text }
import ./loss_dialog { LossDialog }
import ./tagging_dialog { TaggingDialog }

const columns = [
  column("field", "Field", filter: true),
  column("ribbon", "Ribbon", filter: true),
  column("age", "Age"),
  column("tagged", "Tagged"),
  column("harvested", "Harvested"),
  column("lost", "Lost"),
  column("hanging", "Hanging"),
  column("share", "Progress", cell_class: "wide-only", has_data: false),
  column("status", "Status", options: Status.all.map(it => data_table.FilterOption {
    value: it.name,
    label: it.label,
  })),
  column(
    "state",
    "Open or closed",
    options: State.all.map(it => data_table.FilterOption { value: it.name, label: it.label }),
    hidden: true,
  ),
  data_table.actions_column("Actions"),
]

pub view LedgerScreen() at "/ledger" in Frame {
  var tagging: Week? = none
  var losing: Lot? = none

  live rows = rows_of(store.farm, store.accounts, clock.now)
  live table = data_table.table(
    @rows,
    row => "{row.field_id}/{row.week}",
    columns,
    default_sort: "state,status,-age",
  )

  <title>"Ledger · Banana Ribbon Count"</title>
  <header>
    <hgroup>
      <h1>"Ledger"</h1>
      <p>"In every field and week, a tagged bunch is harvested, lost or still hanging."</p>
    </hgroup>
    <button class="primary" disabled={store.farm.fields.is_empty()} on.click={@tagging = clock.now}>
      <Icon name={icons.bookmark_plus}/>"Record tagging"
    </button>
  </header>
  <Equation rows={@table.matching_rows()}/>
  <DataTable table={@table} label="Fields and weeks" empty="Nothing has been tagged yet.">
    view cell(row, name) {
      match name {
        "ribbon" => <RibbonTag week={row.week}/>
        "age" => "{weeks_text(row.age)}"
        "share" => <Shares row={row}/>
        "status" => <Badges row={row}/>
        "actions" => <menus.Menu
          class="ghost icon small"
          aria-label="Change {row.field}, week {number_of(row.week)}"
        >
          view label() { <Icon name={icons.ellipsis}/> }
          <menus.MenuItem on.click={@losing = row.lot()}>"Report a loss"</menus.MenuItem>
          <menus.MenuItem on.click={@tagging = row.week}>"Correct the tagging"</menus.MenuItem>
        </menus.Menu>
        else => "{@table.cell_text(row, name)}"
      }
    }
  </DataTable>
  if @tagging is some(week) {
    <TaggingDialog first_shown={week} on.close={@tagging = none}/>
  }
  if @losing is some(lot) { <LossDialog lot={lot} on.close={@losing = none}/> }
}

table tone(status: Status) -> Literal {
  :excess    => "warning"
  :overdue   => "danger"
  :last_week => "primary"
  :ready     => "success"
  :growing   => "hue-1"
  :finished  => "muted"
}

view Badges(row: Row) {
  <span class="badges">
    if row.state == :closed {
      <span class="badge muted">
        "Closed" if row.unfound > 0 { ", {row.unfound} unfound" }
      </span>
    }
    if row.state == :open or row.excess > 0 {
      <span class="badge {tone(row.status)}">
        {row.status.label} if row.excess > 0 { " of {row.excess}" }
      </span>
    }
  </span>
}

// The totals of the rows that pass the table's filters.
view Equation(rows: [Row]) {
  <dl class="card equation">
    <Term sign="" label="Tagged" kind="tagged" count={rows.sum(row => row.tagged)}/>
    <Term sign="=" label="Harvested" kind="harvested" count={rows.sum(row => row.harvested)}/>
    <Term sign="+" label="Lost" kind="lost" count={rows.sum(row => row.lost)}/>
    <Term sign="+" label="Hanging" kind="hanging" count={rows.sum(row => row.hanging)}/>
    excess = rows.sum(row => row.excess)
    if excess > 0 {
      <Term sign="−" label="Excess, never tagged" kind="excess" count={excess}/>
    }
  </dl>
}

view Term(sign: Literal, label: Str, kind: Literal, count: Int) {
  <div class={kind} data-sign={sign}><dt>{label}</dt><dd>{count.with_commas()}</dd></div>
}

view Shares(row: Row) {
  <span class="shares" aria-hidden="true">
    <i class="harvested" style.flex-grow={row.harvested}></i>
    <i class="lost" style.flex-grow={row.lost}></i>
    <i class="hanging" style.flex-grow={row.hanging}></i>
  </span>
}
