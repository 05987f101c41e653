import widgets/dialog

// A form in a dialog. A tap outside doesn't close it, since that would lose what's been typed.
pub view FormDialog(title: Str, children: view(), on.save, on.close, accept: Str = "Save") {
  <dialog.AlertDialog aria-label={title} on.close={on.close()}>
    <form on.submit={on.save()}>
      <h2>{title}</h2>
      children()
      <footer>
        <button type="button" on.click={on.close()}>"Cancel"</button>
        <button class="primary">{accept}</button>
      </footer>
    </form>
  </dialog.AlertDialog>
}
