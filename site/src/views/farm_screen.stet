// The farm's settings.
import ./ages_card { AgesCard }
import ./cycle_card { CycleCard }
import ./fields_card { FieldsCard }
import ./frame { Frame }
import ./records { RecordsCard }

pub view FarmScreen() at "/farm" in Frame {
  <title>"Farm · Banana Ribbon Count"</title>
  <header>
    <hgroup>
      <h1>"Your farm"</h1>
      <p>
        "Name the fields and match your ribbon calendar. Then "
        <a href="/ledger">"record what's been tagged"</a>"."
      </p>
    </hgroup>
  </header>
  <div class="columns" style.--column-width="22rem" style.--gap="1rem">
    <div class="stack"><FieldsCard/><RecordsCard/></div>
    <div class="stack"><CycleCard/><AgesCard/></div>
  </div>
}
