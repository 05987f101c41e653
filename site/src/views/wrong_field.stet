// Moves the latest bunches to another field, when the clerk forgot to tap it.
import widgets/toasts
import ../rules/farm { Field }
import ../rules/journal { FieldId, Line }
import ../rules/moving { Move, Run, Unsettled, latest_run }
import ../rules/weeks { Week }
import ../state/clock
import ../state/station { Doubt }
import ../state/store
import ./form_dialog { FormDialog }
import ./labels { RibbonTag, bunches_text, weeks_text }
import ./question { Question }

data Offer { edition: Text, run: Run, from: Text, others: List<Field> }

live offer = offer_for_latest_run()

// The offer as it stood when the clerk asked, since another tab may go on counting.
var asked: Offer? = none

fn offer_for_latest_run() -> Offer? {
  run = latest_run(store.farm, clock.today)
  from = try run.bunches.last()?.lot.field
  others = store.farm.fields.filter(field => field.id != from)
  if others.is_empty() { return none }
  Offer { edition: store.farm.edition, run, from: store.farm.name_of(from), others }
}

pub fn ask() { @asked = @offer }

pub view WrongField() {
  // The dialog doesn't come back with the shed, if the clerk left while it was open.
  task start_closed { @asked = none }

  <button class="wrong-field" disabled={@offer is none} on.click={ask()}>"Wrong field"</button>
  if @asked is some(asked) {
    <MoveDialog offer={asked} on.close={@asked = none}/>
  }
}

data Pending { move: Move, unsettled: Unsettled }

view MoveDialog(offer: Offer, on.close) {
  var count: Size = 1
  var right: FieldId? = none
  var pending: Pending? = none

  task show_how_far_back {
    restart on @count

    await next_draw()
    Window.scroll_into_view("oldest-moving")
  }

  fn begin() {
    attempt(Move { seen: offer.run, count: @count, to: @right else return })
  }

  fn answer(picked: Week?) {
    Pending { move, unsettled } = @pending.take() else return
    var answered = move
    answered.answers[unsettled.settled.size] = picked else return
    attempt(answered)
  }

  fn attempt(move: Move) {
    match station.move_bunches(move) {
      :which_week(unsettled) => {
        @pending = Pending { move, unsettled }
        return
      }
      :moved => toasts.show("Moved {bunches_text(move.count)} to {store.farm.name_of(move.to)}.")
      :refused =>
        toasts.show("Nothing moved, since the records or the day have just changed.", kind: :error)
      // The page has already said why.
      none => {}
    }

    on.close()
  }

  <FormDialog
    title="Move to the right field"
    accept="Move"
    if_replaced="nothing can be moved"
    on.save={begin()}
    on.close={on.close()}
  >
    <div>
      <p class="caption">"The latest from {offer.from}, newest first"</p>
      <ol class="run" aria-label="Latest bunches">
        for index, bunch in offer.run.bunches.reversed() key index {
          <li id={if index + 1 == @count { "oldest-moving" }} class.moving={index < @count}>
            <Listed number={index + 1} bunch={bunch}/>
          </li>
        }
      </ol>
    </div>
    <label class="count">
      "How many to move"
      <select autofocus value={edit @count}>
        for choice in 1..=offer.run.bunches.size { <option value={choice}>"{choice}"</option> }
      </select>
    </label>
    <fieldset>
      <legend>"The right field"</legend>
      <div class="others">
        for field in offer.others {
          <label>
            <input
              type="radio"
              name="right-field"
              required
              checked={@right == field.id}
              on.change={@right = field.id}
            />
            {field.name}
          </label>
        }
      </div>
    </fieldset>
  </FormDialog>
  if @pending is some(Pending { move, unsettled }) and store.is_in_use(offer.edition) {
    place = unsettled.settled.size
    bunch = move.bunches()[place]
    <Question
      key={place}
      doubt={Doubt { edition: offer.edition, field: move.to, possible: unsettled.possible }}
      is_rejected={bunch.event is :rejected(_)}
      ahead={unsettled.settled}
      decline="Go back"
      on.answer={answer(value?.week)}
    >
      <p class="asked">
        <Listed number={move.count - place} bunch={bunch}/>
        <small>"It was counted as {weeks_text(bunch.age())} old in {offer.from}."</small>
      </p>
    </Question>
  }
}

view Listed(number: Int, bunch: Line) {
  <b>"{number}"</b>
  <RibbonTag week={bunch.lot.week}/>
  if bunch.event is :rejected(defect) { <span class="warning">{defect.label}</span> }
}
