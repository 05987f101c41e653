.card { --gap: .65rem }
.progress { color: var(--muted-foreground); font-size: 1.05rem }
.progress b { color: var(--foreground); font: 700 2.6rem/1 var(--font-heading); font-variant-numeric: lining-nums tabular-nums }

.fates { display: grid; grid-template-columns: repeat(4, 1fr); gap: .4rem; margin: 0 }
.fates div { padding-top: .3rem; border-top: 3px solid var(--fate) }
.fates dt { color: var(--muted-foreground); font-size: .78rem; font-weight: 400 }
.fates dd { margin: 0; color: var(--fate); font-size: 1.25rem; font-weight: 700 }

.plan { max-height: 12.5rem; overflow-y: auto }
