// Shows and changes the ages at which bunches are cut.
import ../rules/ages { Age, Ages }
import ../state/station
import ../state/store
import ./form_dialog { FormDialog }
import ./labels { weeks_text }

pub view AgesCard() {
  var is_editing = false

  live limits = store.farm.ages

  <div class="card stack">
    <div class="row">
      <h2>"Export ages"</h2>
      <button class="small end" on.click={@is_editing = true}>"Change ages"</button>
    </div>
    <p class="ages">
      "A bunch counts toward the order at "<b>"{@limits.first} to {weeks_text(@limits.last)}"</b>
      " from tagging, and is overage after that."
      if @limits.youngest_possible > 0 {
        " A color never means fruit under {weeks_text(@limits.youngest_possible)} old."
      }
    </p>
  </div>
  if @is_editing { <AgesDialog on.close={@is_editing = false}/> }
}

view AgesDialog(on.close) {
  var youngest: Age? = store.farm.ages.first
  var oldest: Age? = store.farm.ages.last
  var ruled_out_under: Age? = store.farm.ages.youngest_possible
  var problem = ""

  fn save() {
    (some(first), some(last), some(youngest_possible)) =
      (@youngest, @oldest, @ruled_out_under) else return
    if first > last {
      @problem = "The youngest age can't be above the oldest."
    } else if youngest_possible > first {
      @problem = "Fruit of export age can't be ruled out."
    } else {
      station.set_ages(Ages { first, last, youngest_possible })
      on.close()
    }
  }

  <FormDialog title="Ages, in weeks" on.save={save()} on.close={on.close()}>
    <label>
      "Youngest for export" <input required inputmode="numeric" value={edit @youngest}/>
    </label>
    <label>"Oldest for export" <input required inputmode="numeric" value={edit @oldest}/></label>
    <label>
      "Rule out fruit under" <input required inputmode="numeric" value={edit @ruled_out_under}/>
    </label>
    <p class="muted">
      "With few colors, a full bunch shares its ribbon with one that has barely flowered. If fruit "
      "that young never reaches the shed, rule it out. At 0, the clerk is asked about every unfinished week."
    </p>
    <p>"A change of ages applies to today's bunches too, even those that are already counted."</p>
    <p>
      "With new export ages, the forecast supposes an even cut and no more losses, until it has "
      "learned from a ribbon that's now too young for both the old ages and the new."
    </p>
    if not @problem.is_empty() { <p class="alert danger" role="alert">{@problem}</p> }
  </FormDialog>
}
