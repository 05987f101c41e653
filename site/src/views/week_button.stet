// A week that a bunch could be from, and what would then become of the bunch.
import ../rules/ages { Stage }
import ../rules/journal { Lot }
import ../state/clock
import ../state/store
import ./labels { RibbonTag, left_word, weeks_text }

table consequence(stage: Stage, is_rejected: Bool) -> Str {
  :growing             | _     => "Too young for the order"
  :ready or :last_week | false => "Counts toward the order"
  :ready or :last_week | true  => "Rejected, so not for the order"
  :overage             | _     => "Overage, so not for the order"
}

pub view WeekButton(
  lot: Lot,
  is_rejected: Bool,
  on.choose,
  is_ready: Bool = true,
  spoken_for: Int = 0,
) {
  live age = clock.now - lot.week
  live stage = store.farm.ages.stage(@age)
  live left = max(store.accounts.balance(lot).left() - spoken_for, 0)

  <button class="choice" disabled={not is_ready} on.click={on.choose()}>
    <RibbonTag week={lot.week}/>
    <span>
      <b>"{weeks_text(@age)} old"</b>
      <small>"{consequence(@stage, is_rejected)} · {@left} {left_word(lot.week)}"</small>
    </span>
  </button>
}
