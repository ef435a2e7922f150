.help { --column-width: 13rem; width: min(48rem, 100vw - 2rem); max-width: none }
h2, h3, p { margin: 0 }
