// A picture of a field, with a ripening bunch for each one that's overdue there.
import ../rules/journal { Lot }
import ../state/store
import ./bunch { Bunch }
import ./labels { ribbon_of }

// Each plant has room for a bunch on either side. They're filled from the middle outward.
const plants = [150, 210, 90, 270, 30, 330]

pub view Grove(overdue: [Lot]) {
  live room = plants.size * 2
  live ribbons = overdue.flat_map(
    lot => List.filled(min(store.accounts.hanging(lot), @room), ribbon_of(lot.week))
  )

  <svg viewBox="0 0 360 120" aria-hidden="true">
    <path class="ground" d="M0 108Q90 100 180 106T360 104V120H0Z"/>
    for x in plants { <g transform="translate({x} {crown(x)})"><Plant/></g> }
    for place, ribbon in @ribbons key place {
      if place >= @room { continue }
      x = plants[place % plants.size]
      side = if place < plants.size { 1 } else { -1 }
      <g transform="translate({x} {crown(x)}) scale({side} 1)">
        <path class="neck" d="M0 6Q15-4 15 12"/>
        <g transform="translate(15 11) scale(.52)"><Bunch ribbon={ribbon} is_overage={true}/></g>
      </g>
    }
  </svg>
}

// Neighbors differ a little in height.
fn crown(x: Int) -> Int { 36 + x * 7 % 11 }

view Plant() {
  <path class="trunk" d="M-2 0H2L5 76H-5Z"/>
  for side in [-1, 1] {
    for angle in [-62, -28, 4] {
      <path
        class="leaf"
        class.shaded={angle == -28}
        transform="scale({side} 1) rotate({angle})"
        d="M0 0C8-16 32-16 42 4C30-2 14 4 0 0Z"
      />
    }
  }
}
