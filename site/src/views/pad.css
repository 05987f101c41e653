.card { --gap: .7rem }
h2 small { margin-inline-start: .4rem; font: .85rem var(--font-sans); color: var(--muted-foreground) }

/* Quick taps on one button mustn't zoom the page or select its text. */
button { touch-action: manipulation; user-select: none }

.fields { display: flex; flex-wrap: wrap; gap: .4rem; margin-bottom: .4rem }
.fields button { flex: 1 1 6rem; height: auto; min-height: 3rem; padding: .3rem .4rem; font-size: 1rem; white-space: normal; overflow-wrap: anywhere }
.fields [aria-pressed=true] { background: var(--primary); border-color: var(--primary); color: var(--primary-foreground) }

.wire { display: flex; flex-wrap: wrap; gap: .6rem .8rem }
.ribbons { flex: var(--count) 1 calc(var(--count) * 3rem) }
.export { flex: calc(var(--count) * 3) 1 calc(var(--count) * 5rem) }
.ribbons > div { display: grid; grid-template-columns: repeat(auto-fit, minmax(2.7rem, 1fr)); gap: .25rem }
.export > div { grid-template-columns: repeat(auto-fit, minmax(4.6rem, 1fr)); gap: .4rem }

h3 {
  margin: 0;
  padding-bottom: .2rem;
  border-bottom: 3px solid;
  color: var(--muted-foreground);
  font: 600 .72rem var(--font-sans);
  letter-spacing: .06em;
  text-transform: uppercase;
  white-space: nowrap;
}

.overage h3 { color: var(--destructive) }
.export h3 { color: var(--primary-text) }

.ribbon {
  display: block;
  padding: 0;
  background: none;
  filter: drop-shadow(0 0 .6px var(--ribbon-edge)) drop-shadow(0 2px 1.5px #0003);
  transform-origin: top;
  transition: scale .08s;
}

.ribbon:disabled { opacity: .7 }
.ribbon:enabled:active { scale: 1 1.07 }

.ribbon > span {
  display: flex;
  flex-direction: column;
  align-items: center;
  text-align: center;
  height: 5.2rem;
  padding-top: .7rem;
  background: linear-gradient(90deg, #fff2, #fff0 35%, #0000 75%, #0001), var(--ribbon);
  color: var(--on-ribbon);
  font-size: .76rem;
  clip-path: polygon(0 0, 100% 0, 100% 100%, 50% calc(100% - 1em), 0 100%);
}

.export .ribbon > span { height: 7.4rem; padding-top: 1rem; font-size: 1.15rem }
.ribbon small { color: inherit; font-size: max(.72rem, .75em) }
.ribbons:not(.export) .left { display: none }

@media (62rem <= width <= 78rem) {
  .fields button { flex-basis: auto; font-size: .9rem }
}

@media (max-width: 78rem) {
  .export { order: -1; flex-basis: 100% }
  .ribbon > span { height: 3.3rem; padding-top: .3rem }
  .export .ribbon > span { height: 5.6rem; padding-top: .3rem }
}

/* A phone has to show the field, the ribbon and the reasons all at once. */
@media (max-width: 40rem) {
  .card { --gap: .35rem; padding: .7rem }
  h2 { font-size: .95rem }
  h2:first-child { display: none }
  .fields button { min-height: 2.75rem }
  .wire { row-gap: .3rem }

  /* This card gets the height that's left, and its fields scroll within it. --around is the sum of
     these, and a little to spare:
       3.25rem  the top bar, from Stet's look
       1rem     the spaces above and below this card, from shed_screen.css
       11.5rem  the last bunch's card down to its reasons, with an excess showing, from last_bunch.css
       3.5rem   the links along the bottom, from Stet's look */
  .many { --around: 19.4rem; display: flex; flex-direction: column; max-height: max(100svh - var(--around), 23rem) }

  /* The sample's banner adds 2.3rem, from records.css, and the look leaves 1rem below it. */
  :global(main:has(.sample)) .many { --around: 22.8rem }
  .many > * { flex: none }
  .many .fields { flex: 0 1 auto; gap: .2rem; min-height: 2.75rem; margin-bottom: 0; overflow-y: auto; scroll-padding-block: 1.5rem }
  .many .fields button { flex-basis: auto; min-width: 4.6rem; font-size: .9rem; outline-offset: -2px }

  /* A shadow shows that there's more below. The cover scrolls with the list, and hides it at the end. */
  .many .fields {
    background:
      linear-gradient(var(--card), var(--card)) bottom / 100% 1.6rem no-repeat local,
      linear-gradient(#0000, light-dark(#0007, #fff7)) bottom / 100% 1.6rem no-repeat scroll;
  }
}
