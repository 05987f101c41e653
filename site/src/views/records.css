.row { --gap: .4rem }

/* --around in pad.css allows for this banner's height on a phone. */
.sample {
  display: flex;
  align-items: center;
  justify-content: space-between;
  gap: 1rem;
  padding: .35rem .4rem .35rem 1rem;
  border-radius: var(--radius);
  background: #f7cf2e38;
}

.sample button { flex: none; background: var(--card) }

@media print {
  .sample button, .sample .wide-only { display: none }
}
