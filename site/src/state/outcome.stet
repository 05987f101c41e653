// What comes of asking for a change, and what the page says when it's refused.
import widgets/toasts
import ../rules/farm { NameProblem }

// If it's done, its rule has run on the farm, and this holds what the rule answered.
pub type Outcome<T> = done(T) | refused(Refusal)

pub type Refusal =
  | farm_replaced
  | last_bunch_changed
  | latest_bunches_changed
  // Any ribbons that could still be closed have been.
  | ribbons_changed
  | colors_changed
  | records_changed
  | unreadable
  | too_few_bunches
  | bad_name(NameProblem)

table message(refusal: Refusal) -> Str? {
  :farm_replaced                   => "Another tab has replaced the farm, so that wasn't recorded."
  :last_bunch_changed              => "The records have just changed, so no bunch was moved."
  :latest_bunches_changed          => "Nothing moved, since the records or the day have just changed."
  :ribbons_changed                 => "The records have just changed, so not everything was closed."
  :colors_changed                  => "The colors have just changed, so nothing was saved."
  :records_changed                 => "The records have just changed, so nothing was replaced."

  // Every screen already says so.
  :unreadable                      => none

  // A form shows these beside what was typed.
  :too_few_bunches or :bad_name(_) => none
}

// Every refusal comes through here, so no view has to announce one.
internal fn refuse<T>(refusal: Refusal) -> Outcome<T> {
  if message(refusal) is some(text) { toasts.show(text, kind: :error) }
  :refused(refusal)
}

// For a rule that answers false when it can't be carried out.
internal fn refuse_if_false(outcome: Outcome<Bool>, refusal: Refusal) -> Outcome<()> {
  match outcome {
    :done(true) => :done(())
    :done(false) => refuse(refusal)
    :refused(earlier) => :refused(earlier)
  }
}
