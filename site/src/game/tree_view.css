.scene {
  --trunk: 3.2rem;
  --hand: 4.4rem;
  --row: 3.7rem;
  --room: calc(100cqw - var(--trunk) - var(--hand) - .8rem);
  --near: min(3.2rem, var(--room) / var(--slots));
  --far: var(--near);
  container-type: inline-size;
  position: relative;
  overflow: hidden;
  padding-block: 1rem;
  border-radius: calc(var(--radius) * 1.6);
  background:
    radial-gradient(60% 26% at 78% 104%, var(--near-hill) 99%, transparent),
    radial-gradient(50% 20% at 28% 104%, var(--far-hill) 99%, transparent),
    radial-gradient(var(--row) var(--row) at 84% 16%, var(--sun) 98%, transparent),
    linear-gradient(var(--sky), var(--horizon));
  direction: ltr;
}

.trunk { position: absolute; inset-block: 0; z-index: 1; width: calc(var(--trunk) * 1.1); height: 100%; fill: var(--wood) }
.bark { fill: none; stroke: rgb(0 0 0 / .18); stroke-width: 2; stroke-linecap: round }

.branches { margin: 0; padding: 0; list-style: none }
.branch { position: relative; display: flex; align-items: center; height: var(--row); margin: 0; padding-left: var(--trunk) }

/* The wood, which tapers toward where the tip's first leaf grew. */
.branch::before {
  content: "";
  position: absolute;
  left: 0;
  width: calc(var(--trunk) + 3 * var(--near) + (var(--slots) - 3) * var(--far) + .5rem);
  height: 1rem;
  background: var(--wood);
  clip-path: polygon(0 0, 100% 42%, 100% 58%, 0 100%);
}

.slot { --width: var(--near); --leaf-size: calc(var(--width) * .9); position: relative; z-index: 2; display: grid; flex: none; place-items: center; width: var(--width) }
.slot.far { --width: var(--far) }
.slot:nth-child(odd) .leaf { rotate: -4deg }
.slot:nth-child(even) .leaf { rotate: 3deg }
.slot span.leaf { filter: saturate(.6) brightness(.94) }
.slot.hovered .leaf { box-shadow: 0 0 0 3px var(--player-color) }

.stripped { position: relative; display: flex; flex: 1; align-items: center; height: 100%; min-width: 0; margin-right: calc(var(--hand) * .7) }
.stub { flex: none; width: var(--far); height: .7rem; background: radial-gradient(circle, var(--player-color) .27rem, transparent .32rem) }

.talon {
  --reach: calc(var(--depth) * var(--near) + .35rem);
  position: absolute;
  left: calc(-1 * var(--reach));
  z-index: 1;
  width: calc(100% + var(--reach));
  max-width: none;
  height: 100%;
  overflow: visible;
  fill: var(--ivory);
  stroke: var(--ivory-edge);
  stroke-width: 1.5;
  stroke-linejoin: round;
  transition: left .15s, width .15s;
  animation: reach .25s ease-out;
}
.talon path { vector-effect: non-scaling-stroke }

.hand { position: absolute; top: calc(1rem + var(--top) * var(--row)); right: 0; z-index: 3; width: var(--hand); height: calc(3 * var(--row)); fill: var(--player-color); transition: top .15s; animation: reach .25s ease-out }
.feathers { fill: var(--player-shade) }

@keyframes reach { from { translate: 3rem 0; opacity: 0 } }

/* On a phone, the leaves that can be raked stay big enough to tap, and the rest share what's left. */
@media (max-width: 44rem) {
  .scene { --trunk: 1rem; --hand: 1.7rem; --row: 2.7rem; --near: 2.2rem; --far: min(var(--near), (var(--room) - 3 * var(--near)) / (var(--slots) - 3)) }
  .slot.far { --leaf-size: calc(var(--width) * .96) }
  .slot.far .leaf { height: 1.6rem; font-size: min(.95rem, var(--width) * .85) }
}

@media (prefers-reduced-motion: reduce) {
  .talon, .hand { transition: none; animation: none }
}
