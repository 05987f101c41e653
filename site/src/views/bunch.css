.stalk { stroke: #6b7d33; stroke-width: 5; stroke-linecap: round }
.finger { fill: #8fc249; stroke: #3f6d22; stroke-width: 1; stroke-linejoin: round }
.overage .finger { fill: #f3d23e; stroke: #97741a }
.tie { fill: var(--ribbon); stroke: var(--ribbon-edge); stroke-width: .8; stroke-linejoin: round }
.tip { fill: #3b3218 }
