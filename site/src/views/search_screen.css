.groves { display: grid; grid-template-columns: repeat(auto-fill, minmax(min(21rem, 100%), 1fr)); gap: 1rem }
.card { --gap: .7rem; align-content: start; break-inside: avoid; outline: none }
.lots small { display: block; color: var(--muted-foreground); line-height: 1.2 }
.summary { --gap: .4rem }
.badge { font-size: .85rem }

@media print {
  button { display: none }
  .groves { grid-template-columns: 1fr 1fr }
}
