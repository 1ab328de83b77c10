.share { break-inside: avoid }
h3 { margin: 0; font-size: 1.15rem }
.amount { font-size: 1.35rem }
ol {
  display: grid; grid-template-columns: repeat(auto-fit, minmax(min(19rem, 100%), 1fr)); gap: 1.25rem 2rem;
  margin: 1rem 0 0; padding: 1rem 0 0; border-top: 1px solid var(--border); list-style: none;
}
li { display: grid; align-content: start; gap: .5rem; margin: 0 }
h4, p { margin: 0 }
p { color: var(--muted-foreground) }
.working { display: flex; align-items: center; min-height: 2.6rem; font-weight: 600 }
.bar { min-width: 0; height: 2rem; margin-block: .3rem }
.bar > span { display: grid; place-items: center; overflow: hidden; font-size: .8rem }
.bar > :not(.own) { background: color-mix(in srgb, var(--tint) 18%, transparent) }
.own { color: var(--background); font-weight: 700 }

/* With this many districts, their numbers no longer fit. */
.bar:has(> :nth-child(19)) > span { font-size: 0 }
