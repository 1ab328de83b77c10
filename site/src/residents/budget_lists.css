input { flex: 0 1 14rem; margin-inline-start: auto }
ul { padding: 0; list-style: none }
li {
  position: relative; display: grid; grid-template-columns: 1fr auto; align-items: center;
  gap: .3rem 1rem; margin: 0 -.6rem; padding: .55rem .6rem; border-radius: var(--radius);
}
li:hover { background: var(--muted) }
a { color: inherit; font-weight: 500; text-decoration: none }
.districts a { color: var(--primary-text) }

/* The link covers its whole row. */
a::after { content: ""; position: absolute; inset: 0 }
.bar, .demand { grid-column: 1 / -1 }
