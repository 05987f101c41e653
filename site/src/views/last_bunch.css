.card { --gap: .75rem; overflow: hidden }
button { min-height: 2.75rem; touch-action: manipulation }

.latest { display: flex; align-items: center; gap: .75rem }
.verdict { display: flex; flex: 1; flex-wrap: wrap; align-items: center; gap: .2rem .7rem }
.verdict b { color: var(--fate); font: 700 1.25rem var(--font-heading) }

.defects { display: flex; flex-wrap: wrap; align-items: center; gap: .4rem }
.defects button { flex: 1 1 auto; padding-inline: .6rem }
.defects [aria-pressed=true] { background: var(--destructive-fill); border-color: transparent; color: var(--destructive-foreground) }

@media (max-width: 78rem) {
  .latest, .defects { order: -1 }
}

/* On a tablet, the longer labels take two lines, which leaves the last bunch its room. */
@media (40rem < width <= 78rem) {
  .latest { column-gap: .4rem }
  .latest > :global(button):not(.undo) { width: min-content; padding-inline: .5rem; line-height: 1.15; white-space: normal }
}

@media (62rem <= width <= 72rem) {
  .defects span { display: none }
}

/* --around in pad.css allows for this card's height, down to the reasons. */
@media (max-width: 40rem) {
  /* The other buttons stand beside the reasons, and Found late has a place kept for it, so that nothing moves when it appears. */
  .card { display: grid; grid-template-columns: minmax(0, 1fr) 3.1rem 3.1rem; gap: .4rem; padding: .7rem }
  .card > :global(svg) { grid-area: 4 / 1 / auto / -1 }
  .latest { display: contents }
  .verdict { grid-area: 1 / 1 / auto / -1; min-height: 3.1rem }
  .latest > :global(button) { grid-area: 3 / 2; padding-inline: 0; line-height: 1.15; white-space: normal }
  .latest > :global(.found-late) { grid-column: 3 }
  .latest > .undo { grid-area: 2 / 2 / auto / -1 }
  .verdict b { font-size: 1.05rem }
  .defects { display: grid; grid-area: 2 / 1 / 4; grid-template-columns: repeat(3, 1fr) }
  .defects button { padding-inline: .1rem; line-height: 1.15; white-space: normal }
  .defects span { display: none }
}
