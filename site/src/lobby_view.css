.lobby { max-width: 46rem; text-align: center }
.herd { --dinosaur-size: 6.5rem; display: grid; grid-template-columns: repeat(4, 1fr); gap: .75rem; padding: 0; list-style: none }
.herd li { display: grid; gap: .35rem; align-content: start; justify-items: center; min-height: 12.5rem; padding: 1rem .5rem; border: 1px solid var(--border); border-radius: var(--radius); background: var(--card); overflow-wrap: anywhere }
.herd .vacant { border-style: dashed; background: none }
.vacant :global(svg) { opacity: .18; filter: grayscale(1) }
.invitation { display: grid; gap: .5rem; justify-items: center }
.invitation p { margin: 0 }
.code { font: 700 min(2.25rem, 7.5vw)/1.2 ui-monospace, monospace; letter-spacing: .08em; user-select: all }
.link { overflow-wrap: anywhere; user-select: all }
.actions { justify-content: center }

@media (max-width: 40rem) {
  .herd { --dinosaur-size: 2.6rem; grid-template-columns: 1fr; gap: .4rem }
  .herd li { grid-template-columns: auto 1fr auto; gap: .75rem; align-items: center; justify-items: start; min-height: 0; padding: .35rem .75rem; text-align: start }
}
