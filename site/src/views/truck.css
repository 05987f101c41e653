svg { width: 100%; max-width: 26rem; height: auto }
.trailer { fill: none; stroke: var(--primary-text); stroke-width: 2 }
.box { fill: var(--secondary); transition: fill .3s }
.box.loaded { fill: var(--banana); stroke: #b88d12; stroke-width: .7 }
.cab { fill: var(--primary-text) }
.glass { fill: var(--card) }
.wheel { fill: var(--card); stroke: var(--muted-foreground); stroke-width: 7 }
