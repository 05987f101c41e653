// Progress toward today's order, and what's left to cut for it.
import ../rules/order { Boxes, Fate, Ratio, boxes_from, bunches_for, count_on }
import ../rules/search { cutting_plan }
import ../state/clock
import ../state/station
import ../state/store
import ./form_dialog { FormDialog }
import ./labels { RibbonTag, bunches_text }
import ./truck { Truck }

live for_export = count_today(:for_export)
live boxes = boxes_from(@for_export, store.farm.ratio)
live ordered = store.farm.boxes_ordered(clock.today)

fn count_today(fate: Fate) -> Size {
  count_on(clock.today, fate, store.farm.journal, store.farm.ages)
}

pub view OrderCard() {
  var is_editing = false

  <div class="card stack">
    <div class="row">
      <h2>"Today's order"</h2>
      <button class="small end" class.primary={@ordered is none} on.click={@is_editing = true}>
        if @ordered is none { "Set order" } else { "Change order" }
      </button>
    </div>
    <p class="progress">
      <b>{@boxes.with_commas()}</b>
      if @ordered is some(ordered) {
        " of {ordered.with_noun("box", "boxes")}"
      } else {
        " packed, with no order yet"
      }
    </p>
    if @ordered is some(ordered) { <Truck boxes={@boxes} ordered={ordered}/> }
    <dl class="fates" aria-label="Today's bunches">
      for fate in Fate.all {
        <div data-fate={fate.name}>
          <dt>{fate.label}</dt><dd>{count_today(fate).with_commas()}</dd>
        </div>
      }
    </dl>
    if @ordered is some(ordered) {
      <Plan wanted={max(bunches_for(ordered, store.farm.ratio) - @for_export, 0)}/>
    }
  </div>
  if @is_editing { <OrderDialog on.close={@is_editing = false}/> }
}

view Plan(wanted: Size) {
  live cuts = cutting_plan(store.accounts, store.farm.ages, clock.now, wanted)
  live shortfall = wanted - @cuts.sum(cut => cut.bunches)

  if wanted == 0 {
    <p class="alert success advice">"The order is filled. Tell the cutters to stop."</p>
  } else {
    <p class="advice">
      <b>"{bunches_text(wanted)} to go"</b>", at {store.farm.ratio} boxes each. Oldest first:"
    </p>
    <ul class="lots plan">
      for cut in @cuts {
        <li>
          <RibbonTag week={cut.lot.week}/>
          <span>{store.farm.name_of(cut.lot.field)}</span>
          <b>"{cut.bunches}"</b>
        </li>
      }
    </ul>
    if @shortfall > 0 {
      <p class="alert warning advice">
        "The fields are {bunches_text(@shortfall)} short at export age."
      </p>
    }
  }
}

view OrderDialog(on.close) {
  var wanted: Boxes? = @ordered
  var ratio: Ratio? = store.farm.ratio

  fn save() {
    station.set_order(@wanted else return, @ratio else return)
    on.close()
  }

  <FormDialog title="Today's order" on.save={save()} on.close={on.close()}>
    <label>
      "Boxes ordered" <input required autofocus inputmode="numeric" value={edit @wanted}/>
    </label>
    <label>"Boxes per bunch" <input required inputmode="decimal" value={edit @ratio}/></label>
    <p class="muted">
      "Boxes aren't counted here. They're estimated from the bunches for export, by this ratio."
    </p>
  </FormDialog>
}
