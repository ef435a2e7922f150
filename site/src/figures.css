.material-bronze { --material: #f5c65b }
.material-glass { --material: #cdf1fb }
.material-wood { --material: #d9b18a }
.material-gong { --material: #c9c4dd }
.material-drum { --material: #f5a9a0 }

.figure { --body: var(--material); --ink: #1c1210 }
.figure.low { --body: #1c1210; --ink: var(--material) }

.casting { fill: var(--body); stroke: var(--ink); stroke-width: 4; stroke-linejoin: round; paint-order: stroke }

/* The stroke keeps a letter readable where it reaches past its chime's edge. */
.letter { fill: var(--ink); stroke: var(--body); stroke-width: 2.5; stroke-linejoin: round; paint-order: stroke; font-size: var(--letter-size, 17px); font-weight: 700; letter-spacing: -0.5px; text-anchor: middle }

.shadow { fill: #0007 }
.arm { stroke: #e9b48a; stroke-width: 6; stroke-linecap: round }
.cloak { fill: var(--tune); stroke: var(--floor); stroke-width: 1.5 }
.robe { fill: #fffaf0 }
.face { fill: #e9b48a }
.hair { fill: #4a2716 }

.minotaur { flex: none; width: 3.75rem }
