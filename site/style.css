@import "stet/look";

/* The colors are those of a Greek vase: clay on black. */
@palette { color: #d9773f; gray: warm }

:root {
  --clay: #c9703f;
  --floor: #1f1613;
  --night: #110c0a;
  --font-heading: "Iowan Old Style", Palatino, "Palatino Linotype", Georgia, serif;
}

body { min-height: 100dvh; background: var(--night) url(/meander.svg) repeat-x top / auto 18px }
