@import "stet/look";

/* The colors are those of a Greek vase: clay on black. */
@palette { color: #d9773f; gray: warm }

:root {
  --clay: #c9703f;
  --floor: #1f1613;
  --night: #110c0a;
  --font-heading: "Iowan Old Style", Palatino, "Palatino Linotype", Georgia, serif;
}

body { min-height: 100dvh; background: var(--night) url(/meander.svg) repeat-x top / auto 18px }

/* An element that sets --hue and --lightness to a circuit's gets that circuit's color. A screen
   can't show a light color as vividly as a deep one. */
.tinted { --tune: oklch(calc(var(--lightness) / 100) calc(0.4 - var(--lightness) / 300) var(--hue)) }

/* While the controls or the maze are pinned above a score, whatever is scrolled to has to come out
   below them. */
@media (max-width: 56rem), (max-height: 32rem), (orientation: portrait) {
  :root:has(.scoring) { --bar-height: 3.25rem; scroll-padding-top: var(--bar-height) }
}

@media (max-width: 56rem) and (orientation: portrait) {
  :root:has(.scoring) { --pinned-height: min(40svh, (100vw - 1rem) * 710 / 1010); scroll-padding-top: calc(var(--bar-height) + var(--pinned-height) + 0.5rem) }
}
