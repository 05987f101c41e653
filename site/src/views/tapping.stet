// A tap on a ribbon, by its button or its key, and the question that it may raise.
import ../rules/journal { Lot }
import ../rules/ribbons { Ribbon }
import ../state/chosen
import ../state/station { Doubt }
import ./prompt { prompt }
import ./question { Question }

live asking = prompt<Doubt>()

pub fn tap(ribbon: Ribbon) {
  field = chosen.field_for_bunch() else return
  if station.tap_ribbon(field, ribbon) is :done(some(doubt)) { @asking.open(doubt) }
}

pub fn drop_question() { @asking.close() }

// A tab that still shows a stale farm tries to count, so that the clerk is told why it can't.
fn answer(picked: Lot?) {
  @asking.close()
  if picked is some(lot) and @asking.is_farm_shown { station.count_bunch(lot) }
}

pub view TapQuestion() {
  if @asking.subject is some(doubt) {
    <Question doubt={doubt} is_stale={@asking.is_stale} on.answer={answer(value)}/>
  }
}
