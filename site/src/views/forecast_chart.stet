// A column for each coming week, in the colors of the ribbons that will be cut in it.
import locale
import ../rules/forecast { Expected, weeks_ahead }
import ../rules/weeks { Week, monday_of }
import ../state/clock
import ./labels { bunches_text, ribbon_of }

data Band { key tagged_in: Week, bunches: Int }
data Column { key week: Week, bands: List<Band>, bunches: Int }

// The oldest ribbon comes last, and so lies at the bottom.
fn column_for(week: Week, expected: [Expected]) -> Column {
  var by_ribbon = Map<Week, Int>()
  for part in expected {
    if part.week == week { by_ribbon.get_or_insert(part.lot.week, 0) += part.bunches }
  }

  bands = by_ribbon
    .map((tagged_in, bunches) => Band { tagged_in, bunches })
    .sorted_by(band => -band.tagged_in)
  Column { week, bands, bunches: bands.sum(band => band.bunches) }
}

pub fn week_title(week: Week) -> Text {
  if week == clock.now { "Rest of this week" } else { locale.date(monday_of(week), :month_and_day) }
}

pub view ForecastChart(expected: [Expected]) {
  live columns = List.filled_by(weeks_ahead, ahead => column_for(clock.now + ahead, expected))
  live tallest = @columns.map(column => column.bunches).max() else 0

  <ol class="chart" aria-label="Bunches by week">
    for column in @columns {
      <li>
        <div class="bands">
          <b>{column.bunches.with_commas()}</b>
          for band in column.bands {
            <Stripe band={band} percent={100.0 * F64(band.bunches) / F64(@tallest)}/>
          }
        </div>
        <span class="week">{week_title(column.week)}</span>
      </li>
    }
  </ol>
}

view Stripe(band: Band, percent: F64) {
  ribbon = ribbon_of(band.tagged_in)
  label = "{ribbon.label} {band.bunches.with_commas()}"

  <div
    class="band"
    tabindex="0"
    data-ribbon={ribbon.name}
    data-tip="{ribbon.label}: {bunches_text(band.bunches)}"
    style.flex-basis="{percent}%"
  >
    <span class.sr-only={percent < 8.0} style.--letters={label.size}>{label}</span>
  </div>
}
