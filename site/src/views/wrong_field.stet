// Moves the latest bunches to another field, when the clerk forgot to tap it.
import widgets/toasts
import ../rules/farm { Field }
import ../rules/journal { FieldId, Line }
import ../rules/moving { Move, Run, Unsettled, latest_run }
import ../rules/weeks { Week }
import ../state/clock
import ../state/station { Doubt }
import ../state/store
import ./form_dialog { FormDialog }
import ./labels { RibbonTag, bunches_text, weeks_text }
import ./prompt { prompt }
import ./question { Question }

// The latest bunches, the name of their field, and the fields that they could go to.
data Movable { run: Run, from: Text, others: List<Field> }

live candidate = movable_run()
live asking = prompt<Movable>()

fn movable_run() -> Movable? {
  run = latest_run(store.farm, clock.today)
  from = try run.bunches.last()?.lot.field
  others = store.farm.fields.filter(field => field.id != from)
  if others.is_empty() { return none }
  Movable { run, from: store.farm.name_of(from), others }
}

pub fn open() { @asking.open(@candidate) }

pub view WrongField() {
  // The dialog doesn't come back with the shed, if the clerk left while it was open.
  task start_closed { @asking.close() }

  <button class="wrong-field" disabled={@candidate is none} on.click={open()}>"Wrong field"</button>
  if @asking.subject is some(latest) {
    <MoveDialog latest={latest} on.close={@asking.close()}/>
  }
}

data Pending { move: Move, unsettled: Unsettled }

view MoveDialog(latest: Movable, on.close) {
  var count: Size = 1
  var right: FieldId? = none
  var pending: Pending? = none

  task show_how_far_back {
    restart on @count

    await next_draw()
    Window.scroll_into_view("oldest-moving")
  }

  fn begin() {
    attempt(Move { seen: latest.run, count: @count, to: @right else return })
  }

  fn answer(picked: Week?) {
    Pending { move, unsettled } = @pending.take() else return
    var answered = move
    answered.answers[unsettled.settled.size] = picked else return
    attempt(answered)
  }

  fn attempt(move: Move) {
    match station.move_bunches(move) {
      :done(some(unsettled)) => {
        @pending = Pending { move, unsettled }
        return
      }
      :done(none) =>
        toasts.show("Moved {bunches_text(move.count)} to {store.farm.name_of(move.to)}.")
      :refused(_) => {}
    }

    on.close()
  }

  <FormDialog
    title="Move to the right field"
    accept="Move"
    if_replaced="nothing can be moved"
    on.save={begin()}
    on.close={on.close()}
  >
    <div>
      <p class="caption">"The latest from {latest.from}, newest first"</p>
      <ol class="run" aria-label="Latest bunches">
        for index, bunch in latest.run.bunches.reversed() key index {
          <li id={if index + 1 == @count { "oldest-moving" }} class.moving={index < @count}>
            <Listed number={index + 1} bunch={bunch}/>
          </li>
        }
      </ol>
    </div>
    <label class="count">
      "How many to move"
      <select autofocus value={edit @count}>
        for choice in 1..=latest.run.bunches.size { <option value={choice}>"{choice}"</option> }
      </select>
    </label>
    <fieldset>
      <legend>"The right field"</legend>
      <div class="others">
        for field in latest.others {
          <label>
            <input
              type="radio"
              name="right-field"
              required
              checked={@right == field.id}
              on.change={@right = field.id}
            />
            {field.name}
          </label>
        }
      </div>
    </fieldset>
  </FormDialog>
  if @pending is some(Pending { move, unsettled }) and not @asking.is_stale {
    place = unsettled.settled.size
    bunch = move.bunches()[place]
    <Question
      key={place}
      doubt={Doubt { field: move.to, possible: unsettled.possible }}
      is_rejected={bunch.event is :rejected(_)}
      ahead={unsettled.settled}
      decline="Go back"
      on.answer={answer(value?.week)}
    >
      <p class="asked">
        <Listed number={move.count - place} bunch={bunch}/>
        <small>"It was counted as {weeks_text(bunch.age())} old in {latest.from}."</small>
      </p>
    </Question>
  }
}

view Listed(number: Int, bunch: Line) {
  <b>"{number}"</b>
  <RibbonTag week={bunch.lot.week}/>
  if bunch.event is :rejected(defect) { <span class="warning">{defect.label}</span> }
}
