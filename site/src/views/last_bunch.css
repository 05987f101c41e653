.card { --gap: .75rem; overflow: hidden }
button { min-height: 2.75rem; touch-action: manipulation }

.latest { display: flex; align-items: center; gap: .75rem }
.verdict { display: flex; flex: 1; flex-wrap: wrap; align-items: center; gap: .2rem .7rem }
.verdict b { color: var(--fate); font: 700 1.25rem var(--font-heading) }

.defects { display: flex; flex-wrap: wrap; align-items: center; gap: .4rem }
.defects button { flex: 1 1 auto; padding-inline: .6rem }
.defects [aria-pressed=true] { background: var(--destructive-fill); border-color: transparent; color: var(--destructive-foreground) }

@media (max-width: 78rem) {
  .latest, .defects { order: -1 }
}

@media (62rem <= width <= 72rem) {
  .defects span { display: none }
}

@media (max-width: 40rem) {
  /* Undo and Found late stand beside the reasons, so that nothing moves when Found late appears. */
  .card { display: grid; grid-template-columns: minmax(0, 1fr) 4.9rem; gap: .4rem; padding: .7rem }
  .card > :global(svg) { grid-area: 4 / 1 / auto / -1 }
  .latest { display: contents }
  .verdict { grid-area: 1 / 1 / auto / -1; min-height: 3.1rem }
  .latest > :global(button) { grid-area: 3 / 2; padding-inline: .2rem; white-space: normal }
  .latest > .undo { grid-row: 2 }
  .verdict b { font-size: 1.05rem }
  .defects { display: grid; grid-area: 2 / 1 / 4; grid-template-columns: repeat(3, minmax(0, 1fr)) }
  .defects button { padding-inline: .2rem; line-height: 1.15; white-space: normal }
  .defects span { display: none }
}
