// The order's progress bar, drawn as a truck that's loaded from the front.
import ../rules/order { Boxes }

const stacks = 15
const layers = 4

pub view Truck(boxes: Int, ordered: Boxes) {
  // This rounds down, so the truck is full only when the order is.
  live loaded = min(boxes, ordered) * stacks * layers / ordered

  <svg
    viewBox="0 0 320 84"
    role="progressbar"
    aria-label="Boxes packed"
    aria-valuemin="0"
    aria-valuemax={ordered}
    aria-valuenow={min(boxes, ordered)}
  >
    <rect class="trailer" x="1" y="1" width="249" height="60" rx="4"/>
    for place in 0..stacks * layers {
      <rect
        class="box"
        class.loaded={place < @loaded}
        x={230 - place / layers * 16}
        y={45 - place % layers * 13}
        width="14.5"
        height="11.5"
        rx="1.5"
      />
    }
    <path class="cab" d="M256 14h34q5 0 8 5l11 19q10 2 10 11v20H1v-6h255z"/>
    <path class="glass" d="M274 21h16l11 18h-27z"/>
    for x in [34, 62, 222, 288] { <circle class="wheel" cx={x} cy="72" r="8"/> }
  </svg>
}
