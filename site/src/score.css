.score { display: flex; flex-direction: column; gap: 0.5rem; min-width: 0; outline: none; container-type: inline-size }
header { display: flex; flex-wrap: wrap; align-items: center; justify-content: space-between; gap: 0.4rem; scroll-margin-top: 0.75rem }
h2::before { content: ""; display: inline-block; width: 0.8rem; height: 0.8rem; margin-right: 0.5rem; border-radius: 50%; background: var(--tune) }

.variations { display: flex; flex-wrap: wrap; gap: 0.2rem; margin-left: auto }
.variations button { flex: auto; padding-inline: 0.4rem }

@container (max-width: 36rem) {
  .variations { order: 1; width: 100% }
  .variations button { padding-inline: 0.15rem; font-size: 0.8rem }
}

form { display: flex; flex-flow: row wrap; align-items: center; gap: 0.4rem 0.5rem; max-width: none }
.notes { flex: 1 1 14rem; width: auto; min-width: 0; font-family: ui-monospace, monospace; font-size: 1rem; font-variant-ligatures: none }

/* An ellipsis would read as three rests. */
.notes { text-overflow: clip }

label { white-space: nowrap }

/* A refusal takes the hint's place, so that the grid doesn't move as it comes and goes. */
.remarks { display: grid; margin-inline: 0.3rem; color: var(--muted-foreground); font-size: 0.85rem; line-height: 1.25 }
.remarks p { grid-area: 1 / 1; margin: 0 }
.refused #notation { visibility: hidden }
#refusal { color: #f5a9a0; font-weight: 600 }
