svg { display: block; width: 100%; height: auto; border-radius: var(--radius); background: var(--meadow) }
.ground { fill: #8a7a4a; opacity: .35 }
.trunk { fill: #9bab62 }
.leaf { fill: #4f9a4a }
.shaded { fill: #357c3e }
.neck { fill: none; stroke: #6b7d33; stroke-width: 2.6 }

@media print { svg { display: none } }
