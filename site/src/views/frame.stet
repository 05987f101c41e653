// The frame that every screen is drawn in.
import icons { Icon }
import router
import widgets/dialog
import widgets/toasts
import widgets/tooltips
import ../state/clock
import ../state/store
import ./keys
import ./labels { RibbonTag }
import ./records { Notices, Unreadable }

pub view Frame(children: view()) {
  // The shed's keys are heard here, since the focus may still be on the link that led there.
  <div
    class="shell"
    on.keydown={if router.segments().is_empty() { keys.press(event) }}
    on.pointerdown={keys.forget_begun_keys()}
  >
    <header class="dark">
      <a class="brand" href="/">
        <img src="/icon.svg" alt="" width="28" height="28"/>"Banana Ribbon Count"
      </a>
      <nav>
        <Link to="/"><Icon name={icons.banana}/>"Shed"</Link>
        <Link to="/search"><Icon name={icons.binoculars}/>"Search"</Link>
        <Link to="/forecast"><Icon name={icons.chart_column}/>"Forecast"</Link>
        <Link to="/ledger"><Icon name={icons.book_open}/>"Ledger"</Link>
        <Link to="/log"><Icon name={icons.scroll_text}/>"Log"</Link>
        <Link to="/recovery"><Icon name={icons.percent}/>"Recovery"</Link>
        <Link to="/farm"><Icon name={icons.settings}/>"Farm"</Link>
      </nav>
      if not store.is_unreadable {
        <div class="row">
          <span class="muted caption">"Tagging now"</span><RibbonTag week={clock.now}/>
        </div>
      }
    </header>
    <main class="flow">
      if store.is_unreadable { <Unreadable/> } else { <Notices/>children() }
    </main>
    <dialog.ConfirmDialog/>
    <toasts.ToastList/>
    <tooltips.Tooltips/>
  </div>
}

view Link(to: Href, children: view()) {
  <a href={to} aria-current={if "/" + router.segments().join("/") == "{to}" { "page" }}>
    children()
  </a>
}
