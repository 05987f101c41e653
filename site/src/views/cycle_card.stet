// Shows the ribbon calendar, and changes its colors and their order.
import locale
import extra/sortable { Sortable }
import widgets/toasts
import ../rules/ribbons { Cycle, Ribbon, fewest_colors }
import ../rules/schedule { Change }
import ../rules/weeks { Week, monday_of, number_of }
import ../station
import ./form_dialog { FormDialog }
import ./labels { RibbonTag }

// A change can begin this many weeks ago.
const weeks_back = 26

// That's a whole turn of any cycle, even one that begins next week.
const weeks_shown = Ribbon.all.size

pub view CycleCard() {
  var is_editing = false

  <div class="card stack">
    <div class="row">
      <h2>"Ribbon calendar"</h2>
      <button class="small end" on.click={@is_editing = true}>"Change colors"</button>
    </div>
    <p class="muted">"The coming colors, beginning with this week's."</p>
    <div class="row calendar">
      for ahead in 0..=weeks_shown { <RibbonTag week={station.now + ahead}/> }
    </div>
    if station.farm.schedule.changes.is_empty() {
      <p>"They repeat every {station.farm.schedule.cycle_in(station.now).size()} weeks."</p>
    } else {
      <ul class="list changes" aria-label="Changes of colors">
        for change in station.farm.schedule.changes { <ChangeRow change={change}/> }
      </ul>
    }
  </div>

  // Its weeks are counted from this one, so in a new week it has to start over.
  if @is_editing {
    <CycleDialog key={station.now} on.close={@is_editing = false}/>
  }
}

fn beginning(change: Change) -> Text {
  "week {number_of(change.first)}, {locale.date(monday_of(change.first))}"
}

view ChangeRow(change: Change) {
  colors = change.cycle.from(change.first).map(ribbon => ribbon.label)

  <li>
    <span>
      <b>"From {beginning(change)}:"</b>
      " {colors.join(", ")}"
    </span>
  </li>
}

// The colors as they stand, beginning with that week's, or for every week, with this week's.
fn colors_from(first: Week?) -> List<Ribbon> {
  start = first else station.now
  station.farm.schedule.cycle_in(start).from(start)
}

fn describe(week: Week) -> Text {
  title = match week - station.now {
    1 => "Next week"
    0 => "This week"
    else => "Week {number_of(week)}"
  }

  "{title}, from {locale.date(monday_of(week))}"
}

view CycleDialog(on.close) {
  // It's none for every week.
  var first: Week? = if station.accounts.has_tagging() { station.now } else { none }
  var colors = colors_from(@first)

  live start = @first else station.now
  live cycle = Cycle.starting(@start, @colors)
  live displaced: List<Change> = if @cycle is some(cycle) {
    station.farm.schedule.displaced_by(@first, cycle)
  } else {
    []
  }

  // The list moves on to the chosen week's color, with the same ticks. An order that was set by
  // hand stays as it is.
  fn choose(chosen: Week?) {
    before = colors_from(@first)
    dropped = before.filter(ribbon => not @colors.has(ribbon))
    added = @colors.filter(ribbon => not before.has(ribbon))
    if @colors == with_ticks(before, dropped, added) {
      @colors = with_ticks(colors_from(chosen), dropped, added)
    }

    @first = chosen
  }

  fn use(ribbon: Ribbon, is_used: Bool) {
    @colors.retain(other => other != ribbon)
    if is_used { @colors.push(ribbon) }
  }

  fn save() {
    if station.change_colors(@first, @cycle else return, @displaced) {
      on.close()
    } else {
      toasts.show("The colors have just changed, so nothing was saved.", kind: :error)
    }
  }

  <FormDialog
    title="Ribbon calendar"
    has_changes={@colors != colors_from(@first)}
    on.save={save()}
    on.close={on.close()}
  >
    <label>
      "First week"
      <select value={@first} on.change={choose(value)}>
        <option value="">"Every week"</option>
        for week in reverse station.now - weeks_back..=station.now + 1 {
          <option value={week}>{describe(week)}</option>
        }
      </select>
    </label>
    <fieldset>
      <legend>"The colors that you use"</legend>
      for ribbon in Ribbon.all {
        <label>
          <input type="checkbox" checked={@colors.has(ribbon)} on.change={use(ribbon, checked)}/>
          {ribbon.label}
        </label>
      }
    </fieldset>
    <p class="muted">
      if @first is none {
        "Drag them into order, with this week's first. Past weeks change color to match, and keep their counts."
      } else {
        "Drag them into order, with week {number_of(@start)}'s first. Earlier weeks keep their colors."
      }
    </p>
    <Sortable
      class="order"
      items={@colors}
      id={ribbon => ribbon}
      name={ribbon => ribbon.label}
      label="Order of colors"
      flow={:across}
      on.move={value.apply(edit @colors, ribbon => ribbon)}
    >
      view row(ribbon) {
        ahead = @colors.find(ribbon) else return
        <span class="swatch" data-ribbon={ribbon.name}>
          <b>{ribbon.label}</b>" wk {number_of(@start + ahead)}"
        </span>
      }
    </Sortable>
    if @cycle is some(cycle) {
      if not @displaced.is_empty() {
        <div class="alert warning displaced" role="status">
          for change in @displaced {
            is_altered =
              @first == change.first and station.farm.schedule.is_new_in(change.first, cycle)
            fate = if is_altered { "altered" } else { "removed" }
            <p>"The change from {beginning(change)}, would be {fate}."</p>
          }
        </div>
      }
      count = station.farm.bunches_recolored(station.accounts, @first, cycle)
      if count > 0 {
        <p class="alert warning" role="status">
          "{count.with_noun("hanging bunch", "hanging bunches")} would change color."
        </p>
      }
    } else {
      <p class="alert danger" role="alert">"Use at least {fewest_colors} colors."</p>
    }
  </FormDialog>
}

fn with_ticks(colors: [Ribbon], dropped: [Ribbon], added: [Ribbon]) -> List<Ribbon> {
  colors.filter(ribbon => not dropped.has(ribbon)) + added.filter(ribbon => not colors.has(ribbon))
}
