// The clerk's screen.
import ./last_bunch { LastBunch }
import ./pad { Pad }

pub view ShedScreen() {
  <h1 class="sr-only">"Packing shed"</h1>
  <div class="stack"><Pad/><LastBunch/></div>
}
