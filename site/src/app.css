/* The page's layout. A window gets the rules for every window, and then those of each block that it
   fits. Blocks under one heading don't undo each other.

   A window is narrow up to 56rem wide, and short up to 32rem high.

   Window             With no score open      With a score open
   wide, landscape    tools beside the maze   score beside the maze, tools below the score, a bar if short
   narrow, landscape  tools below the maze    score beside the maze, tools below the score, a bar
   wide, portrait     tools beside the maze   score beside the maze, tools below both, a bar
   narrow, portrait   tools below the maze    score below the maze, tools below the score, a bar */

/* ---- Every window ---- */

:global(:root) {
  /* picture_width over picture_height, from shapes.stet. */
  --maze-shape: calc(1010 / 710);

  /* What a maze leaves of the window's height. The first is for the header, the minotaur and the
     page's padding, and the second for just the minotaur and the padding below him. A swipe on the
     maze lays walls, so the third is a strip to scroll the page by. */
  --room-for-header-and-host: 10.5rem;
  --room-for-host: 5.5rem;
  --room-to-scroll: 4rem;

  --widest-maze: calc((100svh - var(--room-to-scroll)) * var(--maze-shape));
}

.page { max-width: 110rem; margin: auto; background: none; padding-block: 1.75rem 0.75rem }
h1 { margin: 0 auto 0 0; color: #f4d9b8; font-size: 1.5rem; font-weight: 500 }

/* The controls share the header's rows with the title, unless they're in a bar. */
header { display: flex; flex-wrap: wrap; align-items: center; row-gap: 0.5rem; margin-bottom: 0.75rem }
.controls { display: contents }

.stage { min-width: 0 }
.board { container-type: inline-size }

/* The minotaur's place has one height whatever he says, or his words could move the maze under a finger. */
.host { display: flex; flex: none; align-items: safe center; gap: 0.75rem; height: 4.25rem; overflow-y: auto; container-type: inline-size }

/* So they shrink to fit in three, four or five lines, and only then scroll. --one-line is about the size that would fit in one. */
.speech { --one-line: calc((100cqw - 4.5rem) * 1.7 / var(--letters)); margin: 0; color: #f4e6d2; line-height: 1.25 }
.speech { font-size: max(min(3 * var(--one-line), var(--full-size)), min(4 * var(--one-line), 0.84rem), 0.68rem) }

aside { overflow-y: auto }
main :global(section) { padding: 0.75rem; border-radius: 14px; background: var(--floor) }
main :global(h2) { margin: 0 0 0 0.3rem; color: #f4d9b8; font-size: 1.2rem; font-weight: 500 }

/* ---- Spacing, with or without a score ---- */

@media (width > 56rem) {
  .page { padding-inline: 1.25rem }
  header { column-gap: 1.5rem }
  .host { --full-size: 1.05rem }
}

@media (width <= 56rem) {
  .page { padding-inline: 0.5rem }
  header { justify-content: space-between; column-gap: 0.75rem }
  h1 { width: 100% }
  .host { --full-size: 0.95rem }
}

/* ---- With no score open ---- */

main:not(.scoring) { display: flex }
main:not(.scoring) .stage { max-width: var(--widest-maze) }
main:not(.scoring) .host { margin-top: 0.5rem }
main:not(.scoring) aside { display: flex; flex-direction: column; gap: 0.75rem }

/* The maze is as large as it can be while the minotaur's words still fit below it. The side is as
   tall as those two, and scrolls if it needs more. */
@media (width > 56rem) {
  main:not(.scoring) { justify-content: center; gap: 1.25rem }
  main:not(.scoring) .stage { flex: 0 1 max(30rem, (100dvh - var(--room-for-header-and-host)) * var(--maze-shape)) }
  main:not(.scoring) aside { flex: 0 0 20.5rem; contain: size }
}

@media (width <= 56rem) {
  main:not(.scoring) { flex-direction: column; gap: 0.5rem }
  main:not(.scoring) .stage { flex: none; align-self: center; width: 100% }
  main:not(.scoring) aside { flex: none }
}

/* ---- With a score open: the bar ---- */

/* On a phone or an upright tablet, the controls stay in a bar at the top. */
@media (width <= 56rem), (height <= 32rem), (orientation: portrait) {
  /* Whatever is scrolled to has to come out below the bar, and below a maze that's pinned under it. */
  :global(:root:has(.scoring)) { --bar-height: 3.25rem; scroll-padding-top: calc(var(--bar-height) + var(--room-for-pinned-maze, 0px)) }

  header.scoring { display: contents }
  .scoring .controls { position: sticky; z-index: 3; justify-content: space-between; background: var(--night) }

  /* These are in view already, so the page mustn't scroll when one of them takes the focus. */
  .scoring .controls :global(.group :is(button, input)) { scroll-margin-top: -100vh }

  @media (width > 40rem) {
    .scoring .controls { top: 0; display: flex; height: var(--bar-height) }
  }

  /* This bar has two rows. Play and Undo are in the second, and the first scrolls away. */
  @media (width <= 40rem) {
    .scoring .controls { top: calc(-1 * var(--bar-height)); display: grid; grid-template: repeat(2, var(--bar-height)) / minmax(0, 1fr) auto auto auto; align-items: center; column-gap: 0.5rem }
    .scoring .controls :global(.group) { display: contents }
    .scoring .controls :global(.pinned) { order: 1 }
    .scoring .controls :global(.tempo) { width: auto }
    .scoring .controls :global(.tempo small) { overflow: hidden; text-overflow: ellipsis }

    /* The first row comes back while the keyboard is in it. */
    .scoring .controls:global(:has(:focus-visible:not(.pinned))) { top: 0 }
  }
}

/* ---- With a score open: the maze, the score, the tools and the tunes ---- */

.scoring aside :global(.tunes ul) { display: grid; grid-template-columns: repeat(auto-fill, minmax(min(18rem, 100%), 1fr)) }

/* The maze is pinned beside the score. */
@media (orientation: landscape), (width > 56rem) {
  main.scoring { display: grid; grid-template-columns: minmax(0, 1fr) minmax(0, 1fr); gap: 0.75rem }
  .scoring .stage { position: sticky; top: var(--bar-height, 0); align-self: start; justify-self: end; width: 100% }
  .scoring .host { margin-top: 0.5rem }
  .scoring aside { gap: 0.75rem }

  /* The tools and the tunes fit side by side below the two. */
  @media (orientation: portrait) {
    .scoring .stage { max-width: var(--widest-maze) }
    .scoring aside { display: grid; grid-column: 1 / -1; grid-template-columns: subgrid }
    .scoring aside :global(.tunes) { contain: size }
  }

  /* There they would slide under the maze, so they go below the score. The maze and the minotaur
     fit the window, under the bar if there is one. */
  @media (orientation: landscape) {
    .scoring .stage { grid-row: span 2; max-width: calc((100svh - var(--bar-height, 0px) - var(--room-for-host)) * var(--maze-shape)) }
    .scoring aside { grid-column: 2 }

    /* The list of tunes is as tall as the tools, and scrolls by itself. */
    @media (height > 32rem) {
      .scoring aside { display: grid; grid-template-columns: subgrid; grid-auto-rows: 1fr }
      .scoring aside :global(.tunes) { contain: size }
    }

    /* On a phone that's on its side, it scrolls with the page. */
    @media (height <= 32rem) {
      .scoring aside { display: flex; flex-direction: column }
    }
  }
}

/* The maze is pinned above the score, and the rest scrolls under it. */
@media (orientation: portrait) and (width <= 56rem) {
  /* The 1rem is the page's padding, and the 0.5rem is the gap below the maze. */
  :global(:root:has(.scoring)) { --pinned-height: min(40svh, (100vw - 1rem) / var(--maze-shape)); --room-for-pinned-maze: calc(var(--pinned-height) + 0.5rem) }

  main.scoring, .scoring aside { display: flex; flex-direction: column; gap: 0.5rem }
  .scoring aside { flex: none }
  .scoring .stage { display: contents }
  .scoring .board { position: sticky; top: var(--bar-height); z-index: 2; display: flex; justify-content: center; background: var(--night) }
  .scoring .board :global(#maze) { width: calc(var(--pinned-height) * var(--maze-shape)) }
}
