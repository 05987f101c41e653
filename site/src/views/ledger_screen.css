.harvested { --part: #e0b416 }
.lost { --part: var(--muted-foreground) }
.hanging { --part: var(--success-mark) }
.excess { --part: var(--warning-mark); color: var(--warning) }

.equation { display: flex; flex-wrap: wrap; gap: .6rem 0 }
.equation div { position: relative; padding-inline: clamp(1.2rem, 3vw, 2.6rem) clamp(.5rem, 2vw, 1.6rem) }
.equation .tagged { padding-inline-start: 0 }
.equation div::before { content: attr(data-sign); position: absolute; left: 0; bottom: .1em; color: var(--muted-foreground); font-size: clamp(1.1rem, 2.4vw, 1.7rem) }
dt { color: var(--muted-foreground); font-weight: 400 }
div:not(.tagged) > dt::before { content: ""; display: inline-block; width: .6em; height: .6em; margin-inline-end: .4em; border-radius: 2px; background: var(--part) }
dd { margin: 0; color: inherit; font: 700 clamp(1.2rem, 3vw, 2rem)/1.3 var(--font-heading); font-variant-numeric: lining-nums }

.shares { display: flex; min-width: 7rem; height: .55rem; overflow: hidden; border-radius: 1rem }
.shares i { background: var(--part) }

.badges { display: inline-flex; gap: .3rem }
