.card { --gap: .75rem; overflow: hidden }
button { min-height: 2.75rem; touch-action: manipulation }

.latest { display: flex; align-items: center; gap: .75rem }
.verdict { display: flex; flex: 1; flex-wrap: wrap; align-items: center; gap: .2rem .7rem }
.verdict b { color: var(--fate); font: 700 1.25rem var(--font-heading) }

.defects { display: flex; flex-wrap: wrap; align-items: center; gap: .4rem }
.defects button { flex: 1 1 auto; padding-inline: .6rem }
.defects [aria-pressed=true] { background: var(--destructive-fill); border-color: transparent; color: var(--destructive-foreground) }
