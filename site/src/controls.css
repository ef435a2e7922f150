.group { display: flex; align-items: center; gap: 0.5rem }
.play { min-width: 6rem }
.tempo { display: grid; flex: 1; width: 8rem; margin-inline: 0.25rem; color: var(--muted-foreground); white-space: nowrap }
.tempo input { width: 100%; min-height: 0; height: 1.1rem; margin: 0 }

@media (max-width: 36rem) {
  .group { width: 100% }
  .group > :global([aria-haspopup]) { flex: 1 }
}
