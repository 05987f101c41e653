// The buttons for a bunch's field and its ribbon.
import ../rules/ages { Stage }
import ../rules/journal { Lot }
import ../rules/resolve { button_weeks }
import ../rules/weeks { Week }
import ../state/chosen
import ../state/clock
import ../state/store
import ./labels { ribbon_of }
import ./tapping { TapQuestion }

// A phone has room for this many fields above the ribbons, whatever the colors.
const few_fields = 6

// A week for each color on the pad.
pub live ribbon_weeks =
  button_weeks(store.accounts, store.farm.schedule, store.farm.ages, clock.now)

pub view Pad() {
  // On a phone, a long list of fields scrolls by itself.
  task show_chosen_field {
    restart on chosen.field?.id

    if chosen.field is not none and Window.matches_media("(max-width: 40rem)") {
      await next_draw()
      Window.scroll_into_view("chosen-field")
    }
  }

  <div class="card stack" class.many={store.farm.fields.size > few_fields}>
    <h2>"Which field?"</h2>
    <div class="fields" role="group" aria-label="Field">
      for field in store.farm.fields {
        <button
          id={if chosen.field?.id == field.id { "chosen-field" }}
          aria-pressed={chosen.field?.id == field.id}
          on.click={chosen.choose(field.id)}
        >
          {field.name}
        </button>
      }
    </div>
    <h2>
      "Which ribbon? "
      <small>
        if chosen.field is none { "Choose a field first." } else { "Each tap counts one bunch." }
      </small>
    </h2>
    <div class="wire">
      <Ribbons title="Overage" kind="overage" stages={[Stage.overage]}/>
      <Ribbons title="Export age" kind="export" stages={[Stage.ready, :last_week]}/>
      <Ribbons title="Too young" kind="young" stages={[Stage.growing]}/>
    </div>
  </div>
  <TapQuestion/>
}

view Ribbons(title: Str, kind: Literal, stages: [Stage]) {
  live shown = @ribbon_weeks.filter(week => stages.has(store.farm.ages.stage(clock.now - week)))

  if not @shown.is_empty() {
    <div class="ribbons {kind}" role="group" aria-label={title} style.--count={@shown.size}>
      <h3>{title}</h3>
      <div>
        for week in @shown { <RibbonButton week={week}/> }
      </div>
    </div>
  }
}

view RibbonButton(week: Week) {
  <button
    class="plain ribbon"
    data-ribbon={ribbon_of(week).name}
    aria-label={ribbon_of(week).label}
    disabled={chosen.field is none}
    on.click={tapping.tap(ribbon_of(week))}
  >
    <span>
      <b>{ribbon_of(week).label}</b>
      <small>"{clock.now - week} wk"</small>
      if chosen.field is some(field) {
        <small class="left">
          "{store.accounts.hanging(Lot { field: field.id, week })} hanging"
        </small>
      }
    </span>
  </button>
}
