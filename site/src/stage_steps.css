.steps { display: grid; grid-template-columns: repeat(4, 1fr); gap: .5rem; margin-block: 1.5rem; padding: 0; list-style: none }
li {
  display: flex; align-items: center; gap: .5rem; margin: 0; padding-top: .6rem;
  border-top: 4px solid var(--border); color: var(--muted-foreground);
}
li.done, li[aria-current] { border-color: var(--primary) }
li[aria-current] { color: var(--foreground); font-weight: 600 }
.mark {
  display: grid; place-items: center; flex: none; width: 1.5rem; height: 1.5rem;
  border-radius: 50%; background: var(--muted); font-size: .8rem;
}
[aria-current] .mark { background: var(--primary); color: var(--primary-foreground) }

@media (max-width: 40rem) {
  li { flex-direction: column; align-items: start; gap: .25rem; font-size: .8rem }
}
