main { max-width: 82rem; padding-top: 1.1rem }

header {
  --background: var(--leaf);
  --muted-foreground: #c3d6c2;
  --accent: #ffffff24;
  --primary-text: var(--banana);
  background: var(--leaf);
}

@media (min-width: 62rem) {
  header { padding-inline: max(2.5rem, 50% - 38.5rem) }
}
