main { max-width: 82rem; padding-top: 1.1rem }

header {
  --background: var(--leaf);
  --muted-foreground: #c3d6c2;
  background: var(--leaf);
}

nav [aria-current] { background: #ffffff1c; color: #fff }
nav [aria-current] :global(svg) { color: var(--banana) }

@media (min-width: 62rem) {
  header { padding-inline: max(2.5rem, 50% - 38.5rem) }
}

@media (max-width: 72rem) {
  .caption { display: none }
}

/* Seven links leave no room in a narrow top bar for their icons. */
@media (48rem < width < 66rem) {
  nav :global(svg) { display: none }
}

/* A tablet has the links in the top bar, and no room there for the name. The messages in
   style.css begin where the links end. */
@media (48rem <= width < 62rem) {
  .brand { font-size: 0 }
}

@media print {
  header { display: none }
}
