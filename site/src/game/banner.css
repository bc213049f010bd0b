.banner { display: flex; flex-wrap: wrap; align-items: center; justify-content: space-between; gap: .5rem 1rem; padding-inline: .25rem }
.banner hgroup { flex: 1 1 11rem }
.banner h1 { font-size: 1.6rem; overflow-wrap: anywhere }
.banner :global(.clock) { display: inline-flex; align-items: center; gap: .35rem; font-variant-numeric: tabular-nums }
