// The likely harvest, as a chart by ribbon and a table by field.
import fields
import locale
import extra/data_table { column }
import ../rules/forecast { Pattern, ribbons_learned_from, weeks_ahead }
import ../rules/order { boxes_from }
import ../rules/weeks { Week }
import ../state/clock
import ../state/store
import ./forecast_chart { ForecastChart, week_title }
import ./frame { Frame }

live learned = Pattern.learn(store.farm, store.accounts, clock.now)
live pattern = @learned else Pattern.even(store.farm.ages)
live expected = @pattern.forecast(store.accounts, store.farm.ages, clock.now)

pub view ForecastScreen() at "/forecast" in Frame {
  <title>"Forecast · Banana Ribbon Count"</title>
  <header>
    <hgroup>
      <h1>"The coming harvest"</h1>
      <p>"Tagged bunches that are likely to be cut at export age, by week and ribbon."</p>
    </hgroup>
  </header>
  if @expected.is_empty() {
    <p class="empty">"No tagged fruit is due in the next {weeks_ahead} weeks."</p>
  } else {
    <div class="card stack">
      <ForecastChart expected={@expected}/>
      <p class="muted basis">{basis()}</p>
    </div>
    <ByField/>
  }
}

fn basis() -> Text {
  past = @learned else {
    reason = if store.farm.last_excluded is none {
      "No week has run its course yet, so"
    } else {
      "The export ages were changed, and no recent ribbon has run its course under the new ones. So"
    }

    return "{reason} this supposes an even cut at each export age, and no more losses."
  }

  count = ribbons_learned_from(store.farm, clock.now)
  ribbons = if count == 1 { "ribbon" } else { "{count} ribbons" }
  shares = List.filled_by(
    past.cut_at.size,
    i => "{percent(past.cut_at[i], past.cut())} at {store.farm.ages.first + i} weeks",
  )
  "Of the fruit accounted for in the last {ribbons}, {percent(past.cut(), past.cut() + past.missed)} "
    + "was cut at export age: {locale.list(shares)}. This supposes that the next will go the same way."
}

fn percent(part: Int, whole: Int) -> Text { locale.percent(F64(part) / F64(whole)) }

data Row { week: Week, bunches: Int, boxes: Int }

Row is fields.Fields

fn row_for(week: Week) -> Row {
  bunches = @expected.filter(it => it.week == week).sum(it => it.bunches)
  Row { week, bunches, boxes: boxes_from(@pattern.passing(bunches), store.farm.ratio) }
}

// A field's column is named by its id.
fn field_cell(week: Week, name: Str) -> Int {
  @expected.filter(it => it.week == week and "{it.lot.field}" == name).sum(it => it.bunches)
}

view ByField() {
  live rows = List.filled_by(weeks_ahead, ahead => row_for(clock.now + ahead))
  live field_columns =
    store.farm.fields.map(field => column("{field.id}", field.name, numeric: true, has_data: false))
  live columns = [column("week", "Week"), column("bunches", "Bunches"), column("boxes", "Boxes")]
    + @field_columns
  live table = data_table.table(@rows, row => "{row.week}", @columns)

  <data_table.Table table={@table} label="Forecast by field" cards={false} class="pin-first">
    view cell(row, name) {
      match name {
        "week" => "{week_title(row.week)}"
        "bunches" => <b>{row.bunches.with_commas()}</b>
        "boxes" => <b>{row.boxes.with_commas()}</b>
        else => "{field_cell(row.week, name).with_commas()}"
      }
    }
  </data_table.Table>
}
