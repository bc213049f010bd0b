.dinosaur { flex: none; width: var(--dinosaur-size, 3rem); height: var(--dinosaur-size, 3rem) }
.hide { fill: var(--player-color) }
.shade { fill: var(--player-shade) }
.belly { fill: color-mix(in oklab, var(--player-color) 35%, #fff6dc) }
.beak { fill: #f2c14e }
.smile { fill: none; stroke: #1d2318; stroke-width: 1.2; stroke-linecap: round }
.talon { fill: var(--ivory); stroke: var(--ivory-edge); stroke-width: 1.2; stroke-linejoin: round }
.arm { fill: none; stroke: var(--player-shade); stroke-width: 11; stroke-linecap: round }
