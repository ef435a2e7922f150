#maze { display: block; width: 100%; border-radius: 14px; background: var(--floor); user-select: none; touch-action: none }
#maze.ready { cursor: pointer }

/* Shapes come and go under the pointer, so only the picture as a whole takes its events. */
#maze :global(*) { pointer-events: none }

path { fill: none; stroke-linecap: round; stroke-linejoin: round }

.joints { stroke: #ffe2c012; stroke-width: 2 }
.post { fill: #6b4c3b }

.thread { stroke: var(--tune) }
.thread.aside { opacity: 0.35 }
.thread.going { opacity: 0.15 }
.glow { stroke-width: 16; opacity: 0.14 }
.line { stroke-width: 4.5 }
.silent .glow { opacity: 0 }
.silent .line { stroke-dasharray: 1 10 }

.wall { stroke: var(--clay); stroke-width: 14 }
.wall-shadows { stroke: #5e2a13; stroke-width: 14; translate: 0 4px }
.pegs { stroke: #5e2a13; stroke-width: 6 }
.wall.going { stroke: #fff3d6; stroke-linecap: butt; stroke-dasharray: 3 8; opacity: 0.7 }

.lit rect { fill: #fff3d6; opacity: 0.45 }
.lit path { stroke: #fff; stroke-width: 9 }

.chime.going { opacity: 0.35 }
.hook { fill: var(--floor); stroke: #f4d9b8; stroke-width: 2 }

/* In a small maze, a chime is as large as a corner has room for, and its letter fills it. */
@container (max-width: 36rem) {
  .chime > :global(.figure) { --letter-size: 22px; scale: 1.35 }
}
