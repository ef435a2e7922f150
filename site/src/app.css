.page { max-width: 110rem; margin: auto; background: none; padding: 1.75rem 1.25rem 0.75rem }

header { display: flex; flex-wrap: wrap; align-items: center; gap: 0.5rem 1.5rem; margin-bottom: 0.75rem }
h1 { margin: 0 auto 0 0; color: #f4d9b8; font-size: 1.5rem; font-weight: 500 }
.controls { display: contents }

main { display: flex; justify-content: center; gap: 1.25rem }

/* The maze is as large as it can be while the minotaur's words still fit below it. */
.stage { flex: 0 1 max(30rem, (100dvh - 10.5rem) * 1010 / 710); min-width: 0 }

/* A swipe on the maze lays walls, so the window must have room left to scroll by. */
.stage { max-width: calc((100svh - 4rem) * 1010 / 710) }

.board { container-type: inline-size }

/* The minotaur's place has one height whatever he says, or his words could move the maze under a finger. */
.host { --full-size: 1.05rem; display: flex; flex: none; align-items: safe center; gap: 0.75rem; height: 4.25rem; margin-top: 0.5rem; overflow-y: auto; container-type: inline-size }

/* So they shrink to fit in three, four or five lines, and only then scroll. --one-line is about the size that would fit in one. */
.speech { --one-line: calc((100cqw - 4.5rem) * 1.7 / var(--letters)); margin: 0; color: #f4e6d2; line-height: 1.25 }
.speech { font-size: max(min(3 * var(--one-line), var(--full-size)), min(4 * var(--one-line), 0.84rem), 0.68rem) }

/* The side is as tall as the stage, and scrolls if it needs more. */
aside { display: flex; flex: 0 0 20.5rem; flex-direction: column; gap: 0.75rem; contain: size; overflow-y: auto }
main :global(section) { padding: 0.75rem; border-radius: 14px; background: var(--floor) }
main :global(h2) { margin: 0 0 0 0.3rem; color: #f4d9b8; font-size: 1.2rem; font-weight: 500 }

@media (max-width: 56rem) {
  .page { padding-inline: 0.5rem }
  header { justify-content: space-between; column-gap: 0.75rem }
  h1 { width: 100% }
  main { flex-direction: column; gap: 0.5rem }
  .stage { flex: none; align-self: center; width: 100% }
  .host { --full-size: 0.95rem }
  aside { flex: none; contain: none }
}

/* An open score goes beside the maze. In an upright window, the tools and the tunes fit below the two. */
main.scoring { display: grid; grid-template-columns: minmax(0, 1fr) minmax(0, 1fr); gap: 0.75rem }
.scoring .stage { position: sticky; top: var(--bar-height, 0); align-self: start; justify-self: end; width: 100% }
.scoring aside { display: grid; grid-column: 1 / -1; grid-template-columns: subgrid; contain: none }
.scoring aside :global(.tunes) { contain: size }
.scoring aside :global(.tunes ul) { display: grid; grid-template-columns: repeat(auto-fill, minmax(min(18rem, 100%), 1fr)) }

/* On a phone or an upright tablet, the controls stay in a bar at the top while a score is open. */
@media (max-width: 56rem), (max-height: 32rem), (orientation: portrait) {
  header.scoring { display: contents }
  .scoring .controls { position: sticky; top: 0; z-index: 3; display: flex; justify-content: space-between; height: var(--bar-height); background: var(--night) }

  /* These are in view already, so the page mustn't scroll when one of them takes the focus. */
  .scoring .controls :global(.group :is(button, input)) { scroll-margin-top: -100vh }
}

/* A narrow bar has two rows. Play and Undo are in the second, and the first scrolls away. */
@media (max-width: 40rem) {
  .scoring .controls { top: calc(-1 * var(--bar-height)); display: grid; grid-template: repeat(2, var(--bar-height)) / minmax(0, 1fr) auto auto auto; align-items: center; column-gap: 0.5rem; height: auto }
  .scoring .controls :global(.group) { display: contents }
  .scoring .controls :global(.pinned) { order: 1 }
  .scoring .controls :global(.tempo) { width: auto }
  .scoring .controls :global(.tempo small) { overflow: hidden; text-overflow: ellipsis }

  /* The first row comes back while the keyboard is in it. */
  .scoring .controls:global(:has(:focus-visible:not(.pinned))) { top: 0 }
}

/* In a window that's wider than it's tall, the tools and the tunes would slide under the pinned maze,
   so they go below the score. The maze and the minotaur fit the window, under the bar if there is one. */
@media (orientation: landscape) {
  .scoring .stage { grid-row: span 2; max-width: calc((100svh - var(--bar-height, 0px) - 5.5rem) * 1010 / 710) }
  .scoring aside { grid-column: 2; grid-auto-rows: 1fr }
}

/* On a phone that's on its side, the list of tunes scrolls with the page. */
@media (max-height: 32rem) and (orientation: landscape) {
  .scoring aside { display: flex }
  .scoring aside :global(.tunes) { contain: none }
}

/* On an upright one the score goes below the maze, which stays at the top while the rest scrolls under it. */
@media (max-width: 56rem) and (orientation: portrait) {
  main.scoring, .scoring aside { display: flex; gap: 0.5rem }
  .scoring .stage { display: contents }
  .scoring .board { position: sticky; top: var(--bar-height); z-index: 2; display: flex; justify-content: center; background: var(--night) }
  .scoring .board :global(#maze) { width: calc(var(--pinned-height) * 1010 / 710) }
  .scoring .host { margin-top: 0 }
  .scoring aside :global(.tunes) { contain: none }
}
