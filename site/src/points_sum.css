.points-sum { display: grid; grid-template-columns: repeat(3, minmax(0, 5rem) auto) auto; gap: .4rem; justify-content: start }
.term { display: grid; grid-template-columns: auto minmax(0, 1fr); align-items: center; column-gap: .3rem; line-height: 1.3 }
b, .sign { font-size: 1.2rem; line-height: 1.3; font-variant-numeric: tabular-nums }
small { grid-column: 1 / -1 }
small, .sign { color: var(--muted-foreground) }
.dots { display: grid; grid-template-columns: repeat(4, minmax(0, .65rem)); gap: 2px }
i { aspect-ratio: 1; border-radius: 50%; background: var(--dot) }
.from-ranking { --dot: light-dark(#128a55, #4fc78f) }
.from-population { --dot: light-dark(#2a5db8, #7ea8f5) }
.from-shortage { --dot: light-dark(#d99400, #f0c040) }

@media (max-width: 26rem) {
  small { font-size: .75rem }
}
