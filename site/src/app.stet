// The frame that every screen is drawn in.
import widgets/toasts
import ./views/shed_screen { ShedScreen }

view Page() {
  <div class="shell">
    <header>
      <a class="brand" href="/">
        <img src="/icon.svg" alt="" width="28" height="28"/>"Banana Ribbon Count"
      </a>
    </header>
    <main class="flow"><ShedScreen/></main>
    <toasts.ToastList/>
  </div>
}
