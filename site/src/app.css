.page { max-width: 110rem; margin: auto; background: none; padding: 1.75rem 1.25rem 0.75rem }

header { display: flex; flex-wrap: wrap; align-items: center; gap: 0.5rem 1.5rem; margin-bottom: 0.75rem }
h1 { margin: 0 auto 0 0; color: #f4d9b8; font-size: 1.5rem; font-weight: 500 }

main { display: flex; justify-content: center; gap: 1.25rem }

/* The maze is as large as it can be while the minotaur's words still fit below it. */
.stage { flex: 0 1 max(30rem, (100dvh - 10.5rem) * 1010 / 710); min-width: 0 }

/* A swipe on the maze lays walls, so the window must have room left to scroll by. */
.stage { max-width: calc((100svh - 4rem) * 1010 / 710) }

.board { container-type: inline-size }

.host { display: flex; align-items: center; gap: 0.75rem; min-height: 4.25rem; margin-top: 0.5rem }
.speech { margin: 0; color: #f4e6d2; font-size: 1.05rem; line-height: 1.35 }

/* The side is as tall as the stage, and scrolls if it needs more. */
aside { display: flex; flex: 0 0 20.5rem; flex-direction: column; gap: 0.75rem; contain: size; overflow-y: auto }
main :global(section) { padding: 0.75rem; border-radius: 14px; background: var(--floor) }
main :global(h2) { margin: 0 0 0 0.3rem; color: #f4d9b8; font-size: 1.2rem; font-weight: 500 }

@media (max-width: 56rem) {
  .page { padding-inline: 0.5rem }
  header { justify-content: space-between; column-gap: 0.75rem }
  h1 { width: 100% }
  main { flex-direction: column; gap: 0.5rem }
  .stage { flex: none; align-self: center; width: 100% }
  .speech { font-size: 0.95rem }
  aside { flex: none; contain: none }
}

/* An open score goes beside the maze, and the tools and the tunes go below the two. */
main.scoring { display: grid; grid-template-columns: minmax(0, 1fr) minmax(0, 1fr); gap: 0.75rem }
.scoring .stage { position: sticky; top: 0; align-self: start; justify-self: end; width: 100% }
.scoring aside { display: grid; grid-column: 1 / -1; grid-template-columns: subgrid; contain: none }
.scoring aside :global(.tunes) { contain: size }
.scoring aside :global(.tunes ul) { display: grid; grid-template-columns: repeat(auto-fill, minmax(min(18rem, 100%), 1fr)) }

/* On a phone it goes below the maze, which stays at the top while the rest scrolls under it. */
@media (max-width: 56rem) and (orientation: portrait) {
  main.scoring, .scoring aside { display: flex; gap: 0.5rem }
  .scoring .stage { display: contents }
  .scoring .board { position: sticky; top: 0; z-index: 2; display: flex; justify-content: center; background: var(--night) }
  .scoring .board :global(#maze) { width: calc(var(--pinned-height) * 1010 / 710) }
  .scoring .host { margin-top: 0 }
  .scoring aside :global(.tunes) { contain: none }
}
