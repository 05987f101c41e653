// Today's latest bunches, riding into the shed on the cable. The newest is on the left.
import ../rules/journal { Line }
import ../rules/order { fate_of }
import ../state/clock
import ../state/store
import ./bunch { Bunch }
import ./labels { ribbon_of }

const most_shown = 14
const spacing = 78

// A bunch keeps its number as others arrive, which is what lets it slide along.
data Hook { key number: Int, place: Int, line: Line }

live arrived = store.farm.journal.total(line => line.day == clock.today and line.event.is_harvest())

live latest = store.farm.recent.filter(line => line.day == clock.today).reversed()

live hooks = List.filled_by(min(@latest.size, most_shown), place => Hook {
  number: @arrived - place,
  place,
  line: @latest[place],
})

pub view Cableway() {
  <svg class="cableway" aria-hidden="true">
    <line class="cable" x1="0" x2="100%" y1="14" y2="14"/>
    for hook in @hooks {
      <g
        class="hook"
        class.newest={hook.place == 0}
        style.translate="{56 + hook.place * spacing}px 14px"
      >
        <Hanging line={hook.line}/>
      </g>
    }
  </svg>
}

view Hanging(line: Line) {
  fate = fate_of(line, store.farm.ages) else return

  <g class="swing">
    <Bunch
      ribbon={ribbon_of(line.lot.week)}
      is_overage={store.farm.ages.stage(line.age()) == :overage}
    />
  </g>
  <circle class="pulley" r="4.5"/>
  <text y="103" data-fate={fate.name}>{fate.label}</text>
}
