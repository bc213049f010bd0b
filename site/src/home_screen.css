.home { display: grid; grid-template-columns: minmax(0, 1fr) 21rem; gap: 2rem; align-items: start }
.home > * { margin: 0 }
.games { display: grid; gap: .6rem; padding: 0; list-style: none }
.games:empty { display: none }
.games a { display: flex; align-items: center; gap: 1rem; padding: .75rem 1rem; color: inherit; text-decoration: none }
.games a:hover { border-color: var(--primary) }
.urgent { background: var(--primary); color: var(--primary-foreground); font-weight: 700 }
.herd { flex: none; width: 6.6rem; white-space: nowrap }
.herd :global(svg) { display: inline-block }
.herd :global(svg + svg) { margin-inline-start: -1.8rem }
.about { display: grid; flex: 1; min-width: 0; overflow-wrap: anywhere }

@media (max-width: 52rem) {
  .home { grid-template-columns: minmax(0, 1fr) }
}

/* On one line, "You won the match" would take half of a phone's width from the names. */
@media (max-width: 30rem) {
  .badge { flex: none; max-width: 7em; white-space: normal; text-align: center; text-wrap: balance }
}
