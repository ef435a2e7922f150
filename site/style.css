@import "stet/look";

/* The colors are those of a Greek vase: clay on black. */
@palette { color: #d9773f; gray: warm }

:root {
  --clay: #c9703f;
  --floor: #1f1613;
  --night: #110c0a;
  --font-heading: "Iowan Old Style", Palatino, "Palatino Linotype", Georgia, serif;
}

body { min-height: 100dvh; background: var(--night) url(/meander.svg) repeat-x top / auto 18px }

/* An element that sets --hue and --lightness to a circuit's gets that circuit's color. A screen
   can't show a light color as vividly as a deep one. */
.tinted { --tune: oklch(calc(var(--lightness) / 100) calc(0.4 - var(--lightness) / 300) var(--hue)) }
