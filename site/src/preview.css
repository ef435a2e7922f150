path { fill: none; stroke-linecap: round; stroke-linejoin: round }

.coming-thread { stroke: var(--tune) }
.glow { stroke-width: 24; opacity: 0.3 }
.line { stroke-width: 6; stroke-dasharray: 16 12; animation: march 700ms linear infinite }

/* The two halves of a split may have the same length, and so the same color. */
.coming-thread + .coming-thread .line { stroke-width: 8; stroke-dasharray: 1 13 }

.coming-wall { stroke: #fff3d6; stroke-width: 14 }

.target { fill: none; stroke: #fff3d6; stroke-width: 2.5; stroke-dasharray: 5 5 }
.coming-visitor { --tune: #fff3d6; opacity: 0.6 }

.verdict rect { fill: #fff3d6; stroke: var(--floor); stroke-width: 3 }
.verdict text { fill: #1c1210; font-size: 19px; font-weight: 700; text-anchor: middle }

@keyframes march {
  to { stroke-dashoffset: -28 }
}

@media (prefers-reduced-motion: reduce) {
  .line { animation: none }
}
