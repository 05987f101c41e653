// Shows the ribbon calendar, and changes its colors and their order.
import extra/sortable { Sortable }
import ../rules/ribbons { Cycle, Ribbon, fewest_colors }
import ../rules/weeks { number_of }
import ../station
import ./form_dialog { FormDialog }
import ./labels { RibbonTag }

pub view CycleCard() {
  var is_editing = false

  <div class="card stack">
    <div class="row">
      <h2>"Ribbon calendar"</h2>
      <button class="small end" on.click={@is_editing = true}>"Change colors"</button>
    </div>
    <p class="muted">
      "Beginning with this week's, the colors repeat every {station.farm.cycle.size()} weeks."
    </p>
    <div class="row calendar">
      for ahead in 0..station.farm.cycle.size() { <RibbonTag week={station.now + ahead}/> }
    </div>
  </div>

  // Its list begins with this week's color, so in a new week it has to start over.
  if @is_editing {
    <CycleDialog key={station.now} on.close={@is_editing = false}/>
  }
}

view CycleDialog(on.close) {
  var colors = station.farm.cycle.from(station.now)

  live cycle = Cycle.starting(station.now, @colors)

  fn use(ribbon: Ribbon, is_used: Bool) {
    @colors.retain(other => other != ribbon)
    if is_used { @colors.push(ribbon) }
  }

  fn save() {
    station.change_colors(station.now, @cycle else return)
    on.close()
  }

  <FormDialog
    title="Ribbon calendar"
    has_changes={@cycle != station.farm.cycle}
    on.save={save()}
    on.close={on.close()}
  >
    <fieldset>
      <legend>"The colors that you use"</legend>
      for ribbon in Ribbon.all {
        <label>
          <input type="checkbox" checked={@colors.has(ribbon)} on.change={use(ribbon, checked)}/>
          {ribbon.label}
        </label>
      }
    </fieldset>
    <p class="muted">
      "Drag them into order, with this week's first. Past weeks change color to match, and keep their counts."
    </p>
    <Sortable
      class="order"
      items={@colors}
      id={ribbon => ribbon}
      name={ribbon => ribbon.label}
      label="Order of colors"
      flow={:across}
      on.move={value.apply(edit @colors, ribbon => ribbon)}
    >
      view row(ribbon) {
        ahead = @colors.find(ribbon) else return
        <span class="swatch" data-ribbon={ribbon.name}>
          <b>{ribbon.label}</b>" wk {number_of(station.now + ahead)}"
        </span>
      }
    </Sortable>
    if @cycle is none {
      <p class="alert danger" role="alert">"Use at least {fewest_colors} colors."</p>
    }
  </FormDialog>
}
