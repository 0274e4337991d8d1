.picture { display: block; width: 100%; height: 100%; color: var(--tint) }

.glitch { opacity: 0.85 }
.tone-0 { fill: #24565e }
.tone-1 { fill: #b87a52 }
.tone-2 { fill: #5fb5a5 }
.frame { fill: none; stroke: #fffc }

.road-lines { stroke: #8b91a8; stroke-width: 1.5; stroke-dasharray: 12 12 }
.steering { fill: none; stroke: white; stroke-dasharray: 3 2 }

.film.is-high { filter: blur(0.6px) }
.film.is-fair { filter: blur(1.3px) }
.film.is-low { filter: blur(2.4px) }
.film.is-lowest { filter: blur(3.6px) }

.backdrop { fill: color-mix(in srgb, var(--tint) 14%, var(--night)) }
.asleep { color: var(--wall) }
