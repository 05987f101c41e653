import ../rules/ribbons { Ribbon }

// A bunch on its stalk, with a ribbon tied above it. It hangs from the origin of the SVG that it's
// drawn in, and is about 55 wide and 90 high.
pub view Bunch(ribbon: Ribbon, is_overage: Bool) {
  <g class="bunch" class.overage={is_overage} data-ribbon={ribbon.name}>
    <path class="stalk" d="M0 0V86"/>
    // The hands get smaller toward the bottom, and each overlaps the one above.
    for hand in 0..3 {
      <g transform="translate(0 {46 + hand * 16}) scale({1.0 - F64(hand) * 0.1})">
        for side in [-1, 1] {
          for reach in [10, 4, -3] {
            <g transform="scale({side} 1) translate({reach} {-reach / 3})"><Finger/></g>
          }
        }
      </g>
    }
    <path
      class="tie"
      d="M-4 8H4Q16 0 32 4L27 9L33 14Q19 9 8 13Q20 14 28 20L21 21L21 27Q13 18 3 17H-4Z"
    />
  </g>
}

view Finger() {
  <path class="finger" d="M1 2C13 3 19-8 15-21H12C9-14 9-5 1-1Z"/>
  <circle class="tip" cx="13.5" cy="-21" r="1.5"/>
}
