.score-strip { display: none; grid-auto-columns: minmax(0, 1fr); grid-auto-flow: column; gap: .3rem; margin: 0; padding: 0; list-style: none }
.score-strip li { display: grid; grid-template-columns: minmax(0, 1fr); margin: 0; padding: .2rem .4rem; border: 1px solid var(--border); border-inline-start: 4px solid var(--player-color); border-radius: calc(var(--radius) * .7); background: var(--card); line-height: 1.2 }
.score-strip .awaited { border-color: var(--player-color); background: color-mix(in oklab, var(--player-color) 12%, var(--card)) }
.who { overflow: hidden; text-overflow: ellipsis; white-space: nowrap }
.figures { display: flex; align-items: baseline; gap: .3rem }
.figures strong { font: 700 1.2rem/1.1 var(--font-heading) }

/* This is the width at which game_view.css drops to one column. */
@media (max-width: 66rem) {
  .score-strip { display: grid }
}
