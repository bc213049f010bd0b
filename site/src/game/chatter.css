/* A reversed column stays scrolled to its end as messages come. */
.messages { display: flex; flex-direction: column-reverse; max-height: 11rem; overflow-y: auto }
.thread { display: grid; gap: .45rem }
.messages p { margin: 0 }
.message { padding: .3rem .6rem; border-radius: var(--radius); background: color-mix(in oklab, var(--player-color) 13%, var(--card)); overflow-wrap: anywhere }
.message small { display: flex; justify-content: space-between; gap: .5rem }
.sent { flex: none }
form { flex-wrap: nowrap; align-items: start }
form > div { flex: 1; min-width: 0 }
