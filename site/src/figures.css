.casting { stroke: var(--floor); stroke-width: 4; stroke-linejoin: round; paint-order: stroke }
.material-bronze { fill: #f5c65b }
.material-glass { fill: #cdf1fb }
.material-wood { fill: #d9b18a }
.material-gong { fill: #c9c4dd }
.material-drum { fill: #f5a9a0 }

.letter { fill: #1c1210; font-size: 14px; font-weight: 700; letter-spacing: -1px; text-anchor: middle }

.shadow { fill: #0007 }
.arm { stroke: #e9b48a; stroke-width: 6; stroke-linecap: round }
.cloak { fill: var(--tune); stroke: var(--floor); stroke-width: 1.5 }
.robe { fill: #fffaf0 }
.face { fill: #e9b48a }
.hair { fill: #4a2716 }

.minotaur { flex: none; width: 3.75rem }
