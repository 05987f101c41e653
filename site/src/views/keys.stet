// The shed's keyboard shortcuts.
import icons { Icon }
import widgets/dialog
import widgets/shortcuts { Command, Keys }
import ../rules/journal { Defect, FieldId }
import ../rules/ribbons { Ribbon }
import ../state/chosen
import ../state/store
import ./found_late
import ./labels { ribbon_of }
import ./last_bunch
import ./pad
import ./tapping
import ./wrong_field

type Tap = field(FieldId) | ribbon(Ribbon) | defect(Defect) | undo | found_late | wrong_field

table letter(ribbon: Ribbon) -> Str {
  :white  => "w"
  :blue   => "b"
  :red    => "r"
  :brown  => "n"
  :yellow => "y"
  :black  => "k"
  :green  => "g"
  :lilac  => "l"
  :orange => "o"
  :silver => "s"
  :pink   => "p"
  :teal   => "t"
}

var listener = shortcuts.Listener()

fn commands() -> List<Command<Tap>> {
  var all = List<Command<Tap>>()
  for index, field in store.farm.fields {
    if index < 9 {
      all.push(command(:field(field.id), field.name, "{index + 1}"))
    }
  }

  for week in pad.ribbon_weeks {
    ribbon = ribbon_of(week)
    all.push(command(:ribbon(ribbon), ribbon.label, letter(ribbon)))
  }

  for index, defect in Defect.all {
    all.push(command(:defect(defect), "Reject: {defect.label.lower_ascii()}", "x {index + 1}"))
  }

  all.push(command(:found_late, "Found late", "f"))
  all.push(command(:wrong_field, "Wrong field", "m"))
  all.push(command(:undo, "Undo", "z"))
  all
}

fn command(id: Tap, label: Str, keys: Str) -> Command<Tap> {
  Command { id, label, keys: Keys.of(keys) else panic("that isn't a shortcut") }
}

pub fn press(key: KeyEvent) {
  // A key that's held down is still one bunch.
  if key.repeat { return }

  // The listener isn't told the time, or a number that came slowly after X would choose a field.
  tap = @listener.press(KeyEvent { ..key, time_stamp: 0.0 }, commands()) else return
  match tap {
    :field(id) => chosen.choose(id)
    :ribbon(ribbon) => tapping.tap(ribbon)
    :defect(defect) => last_bunch.toggle(defect)
    :undo => last_bunch.undo()
    :found_late => found_late.open()
    :wrong_field => wrong_field.open()
  }
}

// An X waits for its number until the next key, or until the clerk goes on by tapping.
pub fn forget_begun_keys() { @listener = shortcuts.Listener() }

pub view KeysButton() {
  var is_open = false

  <div class="wide-only">
    <button class="ghost small" on.click={@is_open = true}>
      <Icon name={icons.keyboard}/>"Count by keyboard"
    </button>
  </div>
  if @is_open {
    <dialog.Sheet side={:right} aria-label="Keys" on.close={@is_open = false}>
      <div class="row">
        <h2>"Keys"</h2><button class="end" on.click={@is_open = false}>"Close"</button>
      </div>
      <shortcuts.Sheet commands={commands()}/>
    </dialog.Sheet>
  }
}
