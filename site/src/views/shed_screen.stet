// The clerk's screen.
import ./last_bunch { LastBunch }
import ./order_card { OrderCard }
import ./pad { Pad }

pub view ShedScreen() {
  <h1 class="sr-only">"Packing shed"</h1>
  <div class="shed">
    <div class="stack"><Pad/><LastBunch/></div>
    <div class="stack"><OrderCard/></div>
  </div>
}
