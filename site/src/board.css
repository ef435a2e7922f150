#maze { display: block; width: 100%; border-radius: 14px; background: var(--floor); user-select: none }
path { fill: none; stroke-linecap: round; stroke-linejoin: round }

.joints { stroke: #ffe2c012; stroke-width: 2 }
.post { fill: #6b4c3b }

.thread { stroke: var(--tune) }
.glow { stroke-width: 16; opacity: 0.14 }
.line { stroke-width: 4.5 }
.silent .glow { opacity: 0 }
.silent .line { stroke-dasharray: 1 10 }

.wall { stroke: var(--clay); stroke-width: 14 }
.wall-shadows { stroke: #5e2a13; stroke-width: 14; translate: 0 4px }
.pegs { stroke: #5e2a13; stroke-width: 6 }
