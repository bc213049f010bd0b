.last-call { display: flex; flex-wrap: wrap; align-items: center; gap: .5rem 1.5rem; padding: .9rem 1.1rem; border-color: var(--primary) }
.last-call p { flex: 1 1 16rem; margin: 0 }
.last-call strong { overflow-wrap: anywhere }

.podium { --dinosaur-size: clamp(3.2rem, 13vw, 5.5rem); display: flex; align-items: start; justify-content: center; gap: .5rem; margin: 0; padding: 1rem; list-style: none }
.podium li { display: grid; flex: 0 1 9rem; justify-items: center; min-width: 0; margin: 0; text-align: center; overflow-wrap: anywhere }
.figure { display: grid; place-content: end center; justify-items: center; height: calc(clamp(4.6rem, 20vw, 8.5rem) + 2rem) }
.winner { --dinosaur-size: clamp(4.6rem, 20vw, 8.5rem) }
.winner :global(.dinosaur) { animation: hop .5s 4 }
.crown { width: 2rem; height: 2rem; margin-inline-end: 1.5rem; color: #c98a0b; fill: #ffd45e }

@keyframes hop { 50% { translate: 0 -.4rem; rotate: 3deg } }
@media (prefers-reduced-motion: reduce) { .winner :global(.dinosaur) { animation: none } }
