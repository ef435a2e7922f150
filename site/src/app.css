.page { max-width: 110rem; margin: auto; background: none; padding: 1.75rem 1.25rem 0.75rem }

header { display: flex; flex-wrap: wrap; align-items: center; gap: 0.5rem 1.5rem; margin-bottom: 0.75rem }
h1 { margin: 0 auto 0 0; color: #f4d9b8; font-size: 1.5rem; font-weight: 500 }

main { display: flex; justify-content: center; gap: 1.25rem }

/* The maze is as large as it can be while the minotaur's words still fit below it. */
.stage { flex: 0 1 max(30rem, (100dvh - 10.5rem) * 1010 / 710); min-width: 0 }

/* A swipe on the maze lays walls, so the window must have room left to scroll by. */
.stage { max-width: calc((100svh - 4rem) * 1010 / 710) }

.host { display: flex; align-items: center; gap: 0.75rem; min-height: 4.25rem; margin-top: 0.5rem }
.speech { margin: 0; color: #f4e6d2; font-size: 1.05rem; line-height: 1.35 }

/* The side is as tall as the stage, and scrolls if it needs more. */
aside { display: flex; flex: 0 0 20.5rem; flex-direction: column; gap: 0.75rem; contain: size; overflow-y: auto }
aside :global(section) { padding: 0.75rem; border-radius: 14px; background: var(--floor) }
aside :global(h2) { margin: 0 0 0 0.3rem; color: #f4d9b8; font-size: 1.2rem; font-weight: 500 }

@media (max-width: 56rem) {
  .page { padding-inline: 0.5rem }
  header { justify-content: space-between; column-gap: 0.75rem }
  h1 { width: 100% }
  main { flex-direction: column; gap: 0.5rem }
  .stage { flex: none; align-self: center; width: 100% }
  .speech { font-size: 0.95rem }
  aside { flex: none; contain: none }
}
