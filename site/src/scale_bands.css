.bands { display: grid; grid-template-columns: repeat(4, 1fr); gap: .4rem; margin: .5rem 0 0; padding: 0; list-style: none }
li { display: grid; align-content: start; margin: 0; padding: .4rem .6rem; border: 1px solid var(--border); border-radius: .4rem }
small { color: var(--muted-foreground) }
[aria-current] { border-color: var(--primary); background: var(--primary); color: var(--primary-foreground); font-weight: 600; print-color-adjust: exact }
[aria-current] small { color: inherit }

@media (max-width: 40rem) {
  .bands { grid-template-columns: repeat(2, 1fr) }
}
