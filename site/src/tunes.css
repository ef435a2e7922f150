.tunes { display: flex; flex: 1; flex-direction: column; min-height: 9rem }
header { display: flex; flex-wrap: wrap; align-items: baseline; justify-content: space-between; gap: 0 0.5rem; margin-bottom: 0.5rem }
ul { margin: 0; padding: 0; overflow-y: auto; list-style: none; outline: none }

.tune { display: flex; align-items: center; gap: 0.15rem; padding: 0.25rem; border: 1px solid transparent; border-radius: 10px }
.tune:hover { background: #ffffff0d }
.tune.going { border: 1px dashed var(--tune); background: #ffffff0d }

.length { display: grid; flex: none; place-content: center; width: 2.6rem; height: 2.3rem; border-radius: 8px; background: var(--tune); color: #1c1210; font-size: 0.65rem; line-height: 1; text-align: center }
.length b { font-size: 1.05rem }
.silent .length { border: 1.5px dotted var(--tune); background: none; color: var(--tune) }

.thumbnail { flex: 1; min-width: 0; max-height: 3rem; margin-inline: 0.35rem; border-radius: 4px; background: #0005 }
.playhead { fill: var(--tune); opacity: 0.55 }
.note { fill: #fff3d6 }
.silent .note { opacity: 0.5 }

.opener[aria-expanded="true"] { background: #f4d9b8; color: #1c1210 }
.walkers { min-width: 1rem; text-align: center; font-variant-numeric: tabular-nums }
