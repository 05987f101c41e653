// The clerk's screen.
import ./frame { Frame }
import ./last_bunch { LastBunch }
import ./order_card { OrderCard }
import ./pad { Pad }
import ./search_screen { SearchSummary }

pub view ShedScreen() at "/" in Frame {
  <title>"Banana Ribbon Count"</title>
  <h1 class="sr-only">"Packing shed"</h1>
  <div class="shed">
    <div class="stack"><Pad/><LastBunch/></div>
    <div class="stack"><OrderCard/><SearchSummary/></div>
  </div>
}
