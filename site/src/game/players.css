.players { display: grid; gap: .4rem; margin: 0; padding: 0; list-style: none }
.player { --leaf-size: 1.45rem; display: flex; align-items: center; gap: .6rem; margin: 0; padding: .45rem .9rem .45rem .5rem; border: 1px solid var(--border); border-radius: var(--radius); background: var(--card) }
.player.current { border-color: var(--player-color); background: color-mix(in oklab, var(--player-color) 9%, var(--card)); box-shadow: 0 0 0 1px var(--player-color) }
.player.left :global(svg) { opacity: .4; filter: grayscale(1) }
.about { display: grid; flex: 1; gap: .15rem; min-width: 0 }
.about p { margin: 0 }
.about .row { --gap: .4rem }
.name { overflow-wrap: anywhere }
.tally { display: grid; justify-items: end; white-space: nowrap }
.score { font: 700 1.7rem/1.1 var(--font-heading) }
