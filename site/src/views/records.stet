// Backups, starting afresh, and notices about the records that are in use.
import browser
import router
import uploads
import widgets/dialog
import widgets/toasts
import ../rules/backup
import ../rules/farm { Farm }
import ../rules/sample { sample_farm }
import ../state/clock
import ../state/station
import ../state/store
import ./tapping

pub view RecordsCard() {
  <div class="card stack">
    <h2>"Your records"</h2>
    <p class="muted">"They're kept in this browser alone, so download a backup now and then."</p>
    <div class="row">
      <button on.click={download()}>"Download a backup"</button>
      <RestoreButton/>
      <button on.click={load_sample()}>"Load the sample"</button>
      <button on.click={start_empty()}>"Start an empty farm"</button>
    </div>
  </div>
}

pub view Notices() {
  if store.is_left_behind {
    <p class="alert danger" role="alert">
      "Another tab has replaced the farm, so nothing more is counted here. Download a backup from "
      "Farm if you want what wasn't saved, and then reload."
    </p>
  } else if store.has_save_failed {
    <p class="alert danger" role="alert">
      "This browser couldn't save the last change. Download a backup from Farm before you close it."
    </p>
  }
  if store.farm.is_sample {
    <div class="sample">
      <span>
        <b>"This is a sample farm."</b>
        <span class="wide-only">
          " Every bunch wears a ribbon for the week that it was tagged. Count a few, and see what follows."
        </span>
      </span>
      <button class="small" on.click={start_empty()}>"Start your own"</button>
    </div>
  }
}

// This takes the place of every screen.
pub view Unreadable() {
  <h1>"Your records need attention"</h1>
  <p class="alert danger" role="alert">
    "The saved records couldn't be read, so nothing can be counted. They stay as they are until "
    "you replace them."
  </p>
  <div class="row">
    <button on.click={download_unreadable()}>"Download the unreadable text"</button>
    <RestoreButton/>
    <button on.click={start_empty()}>"Start an empty farm"</button>
  </div>
}

fn download_unreadable() {
  text = store.unreadable_text() else return
  Files.download(File([text], "ribbon-count-unreadable-{clock.today}.txt"))
}

fn download() {
  Files.download(File([backup.write(store.farm)], "ribbon-count-{clock.today}.json"))
}

// Returns whether the farm was replaced.
fn offer(replacement: Farm, question: Str) -> Bool {
  seen = store.records()
  detail = if seen.unreadable is not none {
    "The unreadable records will be replaced. Download them first if you may want them."
  } else if seen.farm.is_sample {
    "This replaces the sample, and anything that you've added to it."
  } else {
    "This erases your fields and all their records. Only a backup can bring them back."
  }

  if not await dialog.confirm(question, detail: detail, accept: "Replace", is_destructive: true) {
    return false
  }

  if station.replace_farm(seen, replacement) is :refused(_) { return false }
  tapping.drop_question()
  true
}

action start_empty() {
  skip if running

  if await offer(Farm.empty(), "Start an empty farm?") { router.push("/farm") }
}

action load_sample() {
  skip if running

  if await offer(sample_farm(clock.today), "Load the sample?") { router.push("/") }
}

view RestoreButton() {
  var opened: Farm? = none

  action open(file: File) {
    queue if running

    @opened = backup.read(await Files.read_text(file) else "")
    if @opened is none {
      toasts.show("That file isn't a backup from this page.", kind: :error)
    }
  }

  // The button replaces its file input after each choice, which would withdraw a question that the
  // input's own handler had asked.
  task ask {
    run while @opened is not none

    if await offer(@opened else return, "Restore this backup?") {
      toasts.show("The backup is restored.", kind: :success)
    }

    @opened = none
  }

  <uploads.FileButton accept=".json" multiple={false} on.files={for file in value { open(file) }}>
    "Restore a backup"
  </uploads.FileButton>
}
