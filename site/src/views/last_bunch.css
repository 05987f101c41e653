.card { --gap: .75rem; overflow: hidden }
button { min-height: 2.75rem; touch-action: manipulation }

.latest { display: flex; align-items: center; gap: .75rem }
.verdict { display: flex; flex: 1; flex-wrap: wrap; align-items: center; gap: .2rem .7rem }
.verdict b { color: var(--fate); font: 700 1.25rem var(--font-heading) }

.defects { display: flex; flex-wrap: wrap; align-items: center; gap: .4rem }
.defects button { flex: 1 1 auto; padding-inline: .6rem }
.defects [aria-pressed=true] { background: var(--destructive-fill); border-color: transparent; color: var(--destructive-foreground) }

@media (max-width: 78rem) {
  .latest, .defects { order: -1 }
}

@media (62rem <= width <= 72rem) {
  .defects span { display: none }
}

@media (max-width: 40rem) {
  .card { --gap: .5rem; padding: .7rem }
  .verdict b { font-size: 1.05rem }
  .defects { display: grid; grid-template-columns: repeat(3, minmax(0, 1fr)) }
  .defects button { padding-inline: .2rem; white-space: normal }
  .defects span { display: none }
}
