import router
import widgets/dialog
import ./prompt { ReplacedAlert, farm_watch }

// A form in a dialog. Only Cancel drops what's been entered without asking. The form notices typing
// by itself, and `has_changes` tells it of any other work, such as a drag.
pub view FormDialog(
  title: Str,
  children: view(),
  on.save,
  on.close,
  accept: Str = "Save",
  has_changes: Bool = false,
  if_replaced: Str = "this can't be saved",
) {
  var has_input = false

  live farm = farm_watch()
  live is_unsaved = @has_input or has_changes

  task guard_entries {
    run while @is_unsaved

    await router.ask_before_leaving("Leave without saving?")
  }

  action dismiss() {
    skip if running

    if not @is_unsaved
        or await dialog.confirm(
          "Discard what you've entered?",
          accept: "Discard",
          decline: "Keep editing",
          is_destructive: true,
        ) {
      await on.close()
    }
  }

  <dialog.AlertDialog aria-label={title} on.close={dismiss()}>
    <form on.input={@has_input = true} on.submit={on.save()}>
      <h2>{title}</h2>
      children()
      if @farm.is_stale { <ReplacedAlert so={if_replaced}/> }
      <footer>
        <button type="button" on.click={on.close()}>"Cancel"</button>
        <button class="primary" disabled={@farm.is_stale}>{accept}</button>
      </footer>
    </form>
  </dialog.AlertDialog>
}
