// The clerk's screen.
import ../state/store
import ./frame { Frame }
import ./keys { KeysButton }
import ./last_bunch { LastBunch }
import ./order_card { OrderCard }
import ./pad { Pad }
import ./search_screen { SearchSummary }

pub view ShedScreen() at "/" in Frame {
  <title>"Banana Ribbon Count"</title>
  <h1 class="sr-only">"Packing shed"</h1>
  <NextStep/>
  <div class="shed">
    <div class="stack"><Pad/><LastBunch/><KeysButton/></div>
    <div class="stack"><OrderCard/><SearchSummary/></div>
  </div>
}

view NextStep() {
  if store.farm.fields.is_empty() {
    <p class="alert primary">
      <span><a href="/farm">"Add your fields"</a>" to begin counting."</span>
    </p>
  } else if not store.accounts.has_tagging() {
    <p class="alert primary">
      <span>
        <a href="/ledger">"Record the tagging"</a>
        " of the weeks that are now hanging, or every bunch will be an excess."
      </span>
    </p>
  }
}
