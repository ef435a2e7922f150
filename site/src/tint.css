/* A screen can't show a light color as vividly as a deep one. */
.tinted { --tune: oklch(calc(var(--lightness) / 100) calc(0.4 - var(--lightness) / 300) var(--hue)) }
