@import "stet/look";

@palette { color: #24703f; gray: warm }

:root {
  --radius: 10px;
  --font-heading: "Iowan Old Style", "Palatino Linotype", Georgia, "DejaVu Serif", serif;
  --background: light-dark(#f8f5ea, #141712);
  --card: light-dark(#fffefa, #1c201a);
  --leaf: #17402a;
  --meadow: light-dark(#eef3dd, #232b1f);
  --banana: #f7cf2e;
}

/* Anything with a data-ribbon can be painted in that color, and lettered in one that reads on it. */
[data-ribbon] { --on-ribbon: #fff }
[data-ribbon=white] { --ribbon: #f6f5f0; --on-ribbon: #1c1b17 }
[data-ribbon=blue] { --ribbon: #2563c9 }
[data-ribbon=red] { --ribbon: #cf2f2a }
[data-ribbon=brown] { --ribbon: #7c4a26 }
[data-ribbon=yellow] { --ribbon: #f7cf2e; --on-ribbon: #1c1b17 }
[data-ribbon=black] { --ribbon: #232326 }
[data-ribbon=green] { --ribbon: #1b7f3b }
[data-ribbon=lilac] { --ribbon: #b99be6; --on-ribbon: #1c1b17 }
[data-ribbon=orange] { --ribbon: #f58a24; --on-ribbon: #1c1b17 }
[data-ribbon=silver] { --ribbon: #b4bac1; --on-ribbon: #1c1b17 }
[data-ribbon=pink] { --ribbon: #f592bb; --on-ribbon: #1c1b17 }
[data-ribbon=teal] { --ribbon: #35bfb8; --on-ribbon: #1c1b17 }

/* An outline keeps a white ribbon visible by day, and a black one by night. */
:root { --ribbon-edge: light-dark(#0005, #fff7) }

h2 { font-size: 1.1rem }

[data-fate=for_export] { --fate: var(--success) }
[data-fate=rejected] { --fate: var(--warning) }
[data-fate=overage] { --fate: var(--destructive) }
[data-fate=too_young] { --fate: var(--muted-foreground) }

/* A list with a row for each lot: its ribbon, some words and a count. */
.lots { display: grid; gap: .35rem; margin: 0; padding: 0; list-style: none }
.lots li { display: flex; align-items: center; gap: .6rem; margin: 0 }
.lots li > b { margin-inline-start: auto; font-variant-numeric: tabular-nums }

/* With no side column for them, toasts could cover the clerk's buttons anywhere but on the top bar.
   So they lie there in one pile. Stet's look makes that bar 3.25rem high. */
@media (width < 62rem) {
  .toasts { --toasts-inset: 0 .5rem auto auto; display: grid; grid-template: 100% / 100%; height: 3.25rem; padding: 3px 0; overflow: hidden }
  .toast { grid-area: 1 / 1; z-index: 0; margin: 0; padding-block: 0; overflow: hidden; box-shadow: none; font-size: .85rem; line-height: 1.1 }

  /* The list has the newest first. That one lies on top, unless there's a refusal. */
  .toast:first-child { z-index: 1 }
  .toast[data-kind=error]:not([data-kind=error] ~ *) { z-index: 2 }
}

/* A tablet's links are in the top bar too, so leave them what room there is. The links of
   views/frame.stet end 32.5rem from the left, as views/frame.css sets them out at these widths.
   33.5rem adds the pile's inset and a gap. */
@media (48rem <= width < 62rem) {
  .toasts { max-width: calc(100vw - 33.5rem) }
}
