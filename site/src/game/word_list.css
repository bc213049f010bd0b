.words { display: grid; gap: .45rem; max-height: 15rem; margin: 0; padding: 0; overflow-y: auto; list-style: none }
.words li { display: flex; align-items: center; gap: .5rem; margin: 0; padding-inline: .6rem .2rem; border-inline-start: 4px solid var(--player-color); animation: arrive 1.5s }
.words li > div { display: grid; flex: 1; min-width: 0; overflow-wrap: anywhere }
strong.word { font: 700 1.1rem/1.25 var(--font-heading); letter-spacing: .05em }
.struck .word { color: var(--muted-foreground); text-decoration: line-through 2px var(--destructive) }
.points { font-weight: 700; font-variant-numeric: tabular-nums }

@keyframes arrive { from { background: color-mix(in oklab, var(--player-color) 25%, transparent) } }
