.banner { display: flex; flex-wrap: wrap; align-items: center; justify-content: space-between; gap: .5rem 1rem; padding-inline: .25rem }
.banner hgroup { flex: 1 1 11rem }
.banner h1 { font-size: 1.6rem }
.banner :global(.clock) { display: inline-flex; align-items: center; gap: .35rem; font-variant-numeric: tabular-nums }
.banner :global(button) { max-width: 100%; height: auto; padding-block: .4rem; white-space: normal; overflow-wrap: anywhere }
