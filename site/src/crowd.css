.ripple { fill: #fff3d633; stroke: #fff3d6; stroke-width: 2; opacity: 0; animation: spread 700ms ease-out }

@keyframes spread {
  from { opacity: 1 }
  to { scale: 2.6 }
}

@media (prefers-reduced-motion: reduce) {
  .ripple { display: none }
}
