.shed { display: grid; grid-template-columns: minmax(0, 1fr); gap: 1rem; align-items: start }
.stack { --gap: 1rem }

@media (min-width: 62rem) {
  .shed { grid-template-columns: minmax(0, 1fr) 22rem }
}

/* --around in pad.css allows for these spaces. */
@media (max-width: 40rem) {
  :global(.shell > main):has(.shed) { padding-top: .5rem }
  .stack { --gap: .5rem }
}
