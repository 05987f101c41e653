// Shows the ribbon calendar, and changes its colors and their order.
import locale
import extra/sortable { Sortable }
import ../rules/recoloring { Draft, Preview, preview }
import ../rules/ribbons { Ribbon, fewest_colors }
import ../rules/schedule { Change }
import ../rules/weeks { Week, monday_of, number_of }
import ../state/clock
import ../state/station
import ../state/store
import ./form_dialog { FormDialog }
import ./labels { RibbonTag }

// A change can begin this many weeks ago.
const weeks_back = 26

// That's a whole turn of any cycle, even one that begins next week.
const weeks_shown = Ribbon.all.size

pub view CycleCard() {
  var is_editing = false

  <div class="card stack">
    <div class="row">
      <h2>"Ribbon calendar"</h2>
      <button class="small end" on.click={@is_editing = true}>"Change colors"</button>
    </div>
    <p class="muted">"The coming colors, beginning with this week's."</p>
    <div class="row calendar">
      for ahead in 0..=weeks_shown { <RibbonTag week={clock.now + ahead}/> }
    </div>
    if store.farm.schedule.changes.is_empty() {
      <p>"They repeat every {store.farm.schedule.cycle_in(clock.now).size()} weeks."</p>
    } else {
      <ul class="list changes" aria-label="Changes of colors">
        for change in store.farm.schedule.changes { <ChangeRow change={change}/> }
      </ul>
    }
  </div>

  // Its weeks are counted from this one, so in a new week it has to start over.
  if @is_editing {
    <CycleDialog key={clock.now} on.close={@is_editing = false}/>
  }
}

fn beginning(change: Change) -> Text {
  "week {number_of(change.first)}, {locale.date(monday_of(change.first))}"
}

view ChangeRow(change: Change) {
  colors = change.cycle.from(change.first).map(ribbon => ribbon.label)

  <li>
    <span>
      <b>"From {beginning(change)}:"</b>
      " {colors.join(", ")}"
    </span>
  </li>
}

fn describe(week: Week) -> Text {
  title = match week - clock.now {
    1 => "Next week"
    0 => "This week"
    else => "Week {number_of(week)}"
  }

  "{title}, from {locale.date(monday_of(week))}"
}

view CycleDialog(on.close) {
  var draft = Draft(
    store.farm.schedule,
    if store.accounts.has_tagging() { clock.now } else { none },
    clock.now,
  )

  live start = @draft.start(clock.now)
  live cycle = @draft.cycle(clock.now)
  live effects = @cycle.map(it => preview(store.farm.schedule, store.accounts, @draft.first, it))

  fn save() {
    warned_of = @effects?.displaced else return
    outcome = station.change_colors(@draft.first, @cycle else return, warned_of)

    // It stays open to warn of a change that another tab has just saved.
    if outcome is not :refused(:colors_changed) { on.close() }
  }

  <FormDialog
    title="Ribbon calendar"
    has_changes={@draft.is_edited(store.farm.schedule, clock.now)}
    on.save={save()}
    on.close={on.close()}
  >
    <label>
      "First week"
      <select
        value={@draft.first}
        on.change={@draft.choose_first(store.farm.schedule, value, clock.now)}
      >
        <option value="">"Every week"</option>
        for week in reverse clock.now - weeks_back..=clock.now + 1 {
          <option value={week}>{describe(week)}</option>
        }
      </select>
    </label>
    <fieldset>
      <legend>"The colors that you use"</legend>
      for ribbon in Ribbon.all {
        <label>
          <input
            type="checkbox"
            checked={@draft.colors.has(ribbon)}
            on.change={@draft.tick(ribbon, checked)}
          />
          {ribbon.label}
        </label>
      }
    </fieldset>
    <p class="muted">
      if @draft.first is none {
        "Drag them into order, with this week's first. Past weeks change color to match, and keep their counts."
      } else {
        "Drag them into order, with week {number_of(@start)}'s first. Earlier weeks keep their colors."
      }
    </p>
    <Sortable
      class="order"
      items={@draft.colors}
      id={ribbon => ribbon}
      name={ribbon => ribbon.label}
      label="Order of colors"
      flow={:across}
      on.move={value.apply(edit @draft.colors, ribbon => ribbon)}
    >
      view row(ribbon) {
        ahead = @draft.colors.find(ribbon) else return
        <span class="swatch" data-ribbon={ribbon.name}>
          <b>{ribbon.label}</b>" wk {number_of(@start + ahead)}"
        </span>
      }
    </Sortable>
    if @effects is some(effects) {
      <Warnings effects={effects}/>
    } else {
      <p class="alert danger" role="alert">"Use at least {fewest_colors} colors."</p>
    }
  </FormDialog>
}

view Warnings(effects: Preview) {
  if not effects.displaced.is_empty() {
    <div class="alert warning displaced" role="status">
      for change in effects.displaced {
        fate = if effects.altered.has(change) { "altered" } else { "removed" }
        <p>"The change from {beginning(change)}, would be {fate}."</p>
      }
    </div>
  }
  if effects.bunches_recolored > 0 {
    <p class="alert warning" role="status">
      "{effects.bunches_recolored.with_noun("hanging bunch", "hanging bunches")} would change color."
    </p>
  }
}
