svg { display: block; width: 100%; max-height: 7.5rem }
path { fill: none; stroke: var(--bark); stroke-linecap: round }
ellipse { fill: #b5576f }
image { scale: 0 }
.open image { scale: 1 }

@media (prefers-reduced-motion: no-preference) {
  image { transition: scale 400ms ease-out }
}
