// Adds, renames and removes fields.
import ../rules/farm { Field, NameProblem }
import ../state/outcome { Outcome }
import ../state/station
import ../state/store
import ./form_dialog { FormDialog }

pub view FieldsCard() {
  var name = ""
  var problem: NameProblem? = none

  fn add() {
    @problem = problem_in(station.add_field(@name))
    if @problem is none { @name = "" }
  }

  <div class="card stack" tabindex="-1">
    <h2>"Fields"</h2>
    <ul class="list">
      for field in store.farm.fields { <FieldRow field={field}/> }
    </ul>
    <form on.submit={add()}>
      <div class="input">
        <input aria-label="New field" placeholder="Name of a new field" value={edit @name}/>
        <button class="small primary">"Add field"</button>
      </div>
      <Problem problem={@problem}/>
    </form>
  </div>
}

view FieldRow(field: Field) {
  var is_renaming = false

  <li>
    <div class="field-name">{field.name}</div>
    if not store.farm.has_records(field.id) {
      <button
        class="small ghost"
        aria-label="Remove {field.name}"
        on.click={station.remove_field(field.id)}
      >
        "Remove"
      </button>
    }
    <button class="small" aria-label="Rename {field.name}" on.click={@is_renaming = true}>
      "Rename"
    </button>
    if @is_renaming {
      <RenameDialog field={field} on.close={@is_renaming = false}/>
    }
  </li>
}

view RenameDialog(field: Field, on.close) {
  var name = field.name
  var problem: NameProblem? = none

  fn save() {
    @problem = problem_in(station.rename_field(field.id, @name))
    if @problem is none { on.close() }
  }

  <FormDialog title="Rename the field" on.save={save()} on.close={on.close()}>
    <label>"Name" <input autofocus value={edit @name}/></label>
    <Problem problem={@problem}/>
  </FormDialog>
}

// Only a problem with the name leaves it there to be corrected.
fn problem_in(outcome: Outcome<()>) -> NameProblem? {
  if outcome is :refused(:bad_name(problem)) { problem } else { none }
}

view Problem(problem: NameProblem?) {
  if problem is some(found) { <p class="alert danger" role="alert">{found.message}</p> }
}
