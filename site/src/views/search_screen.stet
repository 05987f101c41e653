// Where the cutters should search again.
import icons { Icon }
import locale
import ../rules/farm { Field }
import ../rules/journal { Lot }
import ../rules/search { overdue_lots, ready_lots }
import ../state/clock
import ../state/store
import ./frame { Frame }
import ./grove { Grove }
import ./labels { RibbonTag, bunches_text, weeks_text }
import ./loss_dialog { LossDialog }

live overdue = overdue_lots(store.accounts, store.farm.ages, clock.now)

live last_chance = ready_lots(store.accounts, store.farm.ages, clock.now)
  .filter(lot => store.farm.ages.stage(clock.now - lot.week) == :last_week)

live worst_first = store.farm.fields.sorted_by(field => -hanging(within(field, @overdue)))

fn within(field: Field, lots: [Lot]) -> List<Lot> { lots.filter(lot => lot.field == field.id) }

fn hanging(lots: [Lot]) -> Int { lots.sum(lot => store.accounts.hanging(lot)) }

pub view SearchScreen() at "/search" in Frame {
  <title>"Search · Banana Ribbon Count"</title>
  <header>
    <hgroup>
      <h1>"Where to search again"</h1>
      <p>
        "{locale.date(clock.today)}: {bunches_text(hanging(@overdue))} overdue, and {hanging(@last_chance).with_commas()} that will be on Monday."
      </p>
    </hgroup>
    <button on.click={Window.print()}><Icon name={icons.printer}/>"Print for the cutters"</button>
  </header>
  if @worst_first.is_empty() { <p class="empty">"There are no fields to search yet."</p> }
  <div class="groves">
    for field in @worst_first { <FieldCard field={field}/> }
  </div>
}

view FieldCard(field: Field) {
  live late = within(field, @overdue)
  var writing_off: Lot? = none

  <article class="card stack" tabindex="-1">
    <div class="row heading">
      <h2>{field.name}</h2>
      if @late.is_empty() {
        <span class="badge success end">"None overdue"</span>
      } else {
        <span class="badge danger end">"{hanging(@late)} overdue"</span>
      }
    </div>
    <Grove overdue={@late}/>
    <ul class="lots">
      for lot in @late key lot {
        <li>
          <LotToCut lot={lot} note="{weeks_text(clock.now - lot.week)} old"/>
          <button class="small end" on.click={@writing_off = lot}>"Write off"</button>
        </li>
      }
      for lot in within(field, @last_chance) key lot {
        <li><LotToCut lot={lot} note="Cut by Sunday to export"/></li>
      }
    </ul>
    if @writing_off is some(lot) {
      <LossDialog lot={lot} is_write_off={true} on.close={@writing_off = none}/>
    }
  </article>
}

view LotToCut(lot: Lot, note: Str) {
  <RibbonTag week={lot.week}/>
  <span><b>{bunches_text(store.accounts.hanging(lot))}</b><small>{note}</small></span>
}

// The short form of this screen, for the shed.
pub view SearchSummary() {
  <div class="card stack">
    <div class="row">
      <h2>"Overdue fruit"</h2><a class="end" href="/search">"Where to search"</a>
    </div>
    <div class="row summary">
      for field in @worst_first {
        count = hanging(within(field, @overdue))
        if count > 0 { <span class="badge danger">"{field.name}: {count}"</span> }
      }
      if @overdue.is_empty() { <span class="muted">"No field has any."</span> }
    </div>
  </div>
}
