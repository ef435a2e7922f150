.toolbox, .chimes { display: grid; gap: 0.6rem }

.tools, .materials, .rack { display: grid; grid-auto-columns: minmax(0, 1fr); grid-auto-flow: column }
.tools, .materials { gap: 0.25rem }
.tool { padding-inline: 0.25rem }
.tool[aria-pressed="true"] { background: #f4d9b8; color: #1c1210 }

.keep { margin-left: 0.3rem; color: var(--muted-foreground) }

.material { display: grid; justify-items: center; gap: 0; padding: 0.2rem 0; border-radius: 8px; font-size: 0.75rem }
.material svg { width: 2rem; height: 2rem }
.material:hover, .material[aria-pressed="true"] { background: #ffffff14 }
.chimes:not(.resting) .material[aria-pressed="true"] { box-shadow: inset 0 0 0 1.5px #f5c65b }

.rack { border-top: 5px solid var(--clay); border-radius: 3px }
.rack button { display: flex; flex-direction: column; align-items: center; justify-content: start; gap: 2px; min-width: 0; padding: 0; background: none; color: var(--muted-foreground); font-size: 0.65rem; letter-spacing: -0.5px; white-space: nowrap }
.rack button::before { content: ""; width: 1px; height: 6px; margin-bottom: -2px; background: #8a7566 }
.tube { width: 11px; border-radius: 3px; background: #77604f }
.tube.tonic { background: #a88d76 }
.rack button:hover .tube { background: #f4d9b8 }
.rack button[aria-pressed="true"] { color: #f5c65b; font-weight: 700 }
.rack button[aria-pressed="true"] .tube { background: #f5c65b }

.mode { display: flex; align-items: center; gap: 0.75rem; margin-left: 0.3rem; color: var(--muted-foreground) }
.mode select { flex: 1 }
