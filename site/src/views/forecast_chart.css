.chart { display: grid; grid-auto-flow: column; grid-auto-columns: minmax(0, 1fr); gap: .6rem; margin: 0; padding: 1.5rem 0 0; list-style: none }
li { margin: 0; text-align: center }
.bands { display: flex; flex-direction: column; justify-content: flex-end; height: 15rem }
b { flex: none; padding: .15rem .4rem; font-size: 1.05rem }
.week { display: block; padding-top: .4rem; color: var(--muted-foreground); font-size: .82rem }

.band {
  display: grid;
  flex-shrink: 0;
  place-items: center;
  overflow: hidden;
  border-radius: 4px;
  background: var(--ribbon);
  color: var(--on-ribbon);
  box-shadow: inset 0 0 0 .5px var(--ribbon-edge);
  outline: 1px solid var(--card);
  font-size: .78rem;
  white-space: nowrap;
  print-color-adjust: exact;
  container-type: inline-size;
}

/* A label has no size unless its band is wide enough. Its letters average less than a digit's width. */
.band span { font-size: clamp(0px, (100cqi - var(--letters) * 1ch) * 10000, 1em) }

.band:focus-visible { z-index: 1; outline: 2px solid var(--foreground) }

/* On a phone or a tablet the columns lie on their sides, to have room for their labels. */
@media (max-width: 62rem) {
  .chart { grid-auto-flow: row; gap: .4rem; padding: 0 2.8rem 0 0 }
  li { display: flex; flex-direction: row-reverse; align-items: center }
  .bands { flex: 1; flex-direction: row-reverse; min-width: 0; height: 1.9rem }
  .week { width: 3.9rem; padding: 0; line-height: 1.1; text-align: start }
  b { align-self: center; font-size: .9rem }
}
