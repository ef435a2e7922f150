/* It's positioned so that the hidden words inside it scroll with it, and don't widen the page. */
#staff { --names: 3.4rem; position: relative; overflow-x: auto; scroll-padding-left: var(--names); border-radius: 8px; background: var(--night); scrollbar-width: thin }

/* A short tune's columns widen to fill the room, and a long one's scroll. */
table { width: 100%; min-width: calc(var(--names) + var(--beats) * 1.5rem); margin: 0; border-collapse: separate; border-spacing: 0; table-layout: fixed; user-select: none }
.names { width: var(--names) }
.pointed { background: #ffffff1c }
.walked { background: color-mix(in srgb, var(--tune) 35%, transparent) }

tr { background: none }
tr.tonic { background: #ffffff0f }
th, td { height: 1.5rem; padding: 0; border: 0; color: var(--muted-foreground); font-size: 0.7rem; font-weight: 400; line-height: 1; text-align: center; vertical-align: middle; white-space: nowrap }
td { box-shadow: inset 1px 1px #ffffff12 }
td:nth-child(4n + 2) { box-shadow: inset 1px 0 #ffffff45, inset 0 1px #ffffff12 }
th:first-child { position: sticky; left: 0; z-index: 1; padding-right: 0.4rem; background: var(--night); text-align: right }
.tonic th { color: #f4d9b8 }

.beat { height: 1.9rem; background: none }
.crowd { display: flex; align-items: center; justify-content: center; height: 0.9rem; color: #fffaf0 }
.crowd :global(svg) { width: 0.8rem; height: 0.8rem; fill: currentColor }
td button { display: block; width: 100%; height: 1.5rem; min-height: 0; padding: 0; border-radius: 4px; background: none; outline-offset: -2px; touch-action: manipulation }
td button:hover { background: #ffffff26 }
td svg { display: block; width: 1.5rem; height: 1.5rem; margin: auto }
