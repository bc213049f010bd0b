.panel { grid-template-columns: minmax(0, 1fr) }
.match-table :global(:is(th, td)) { padding-inline: .3rem; white-space: normal }
.match-table :global(td:first-child) { min-width: 4.5rem; overflow-wrap: anywhere }
.match-table :global(th) { font-size: .75rem }
.badge { margin: 0 }
.crown { display: inline; margin-inline-end: .25rem; color: #c98a0b; fill: #ffd45e }
.match-links { --gap: .4rem }
