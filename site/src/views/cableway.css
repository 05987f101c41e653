.cableway { display: block; width: 100%; height: 128px; border-radius: var(--radius); background: var(--meadow) }
.cable { stroke: var(--input); stroke-width: 2 }
.pulley { fill: var(--card); stroke: var(--muted-foreground); stroke-width: 2.5 }
text { fill: var(--fate); font-size: 11px; font-weight: 600; text-anchor: middle }

@media (prefers-reduced-motion: no-preference) {
  .hook { transition: translate .35s ease-out }
  .swing { animation: swing .9s ease-out }
}

@keyframes swing {
  0% { rotate: 28deg }
  40% { rotate: -10deg }
  70% { rotate: 4deg }
}
