.board { position: relative; flex-grow: 1; aspect-ratio: 10 / 7; user-select: none }
svg { position: absolute; inset: 0; width: 100%; height: 100%; outline: none }
.picture { pointer-events: none }
.backdrop { fill: transparent }

.handle { fill: transparent; stroke-width: 2.5; outline: none; cursor: grab; touch-action: none }
.handle.small { scale: var(--label-scale) }
.handle:hover, .handle:focus-visible { stroke: var(--blush); stroke-dasharray: 3 5 }
.handle[aria-pressed="true"] { stroke: var(--blush); stroke-dasharray: none }

.aside > * { translate: calc(var(--side, 42px) * var(--label-scale)) 0 }
.aside.leftward { --side: -42px }
.ring { scale: var(--label-scale); stroke: var(--blush); stroke-width: 2.5; stroke-linecap: round; pointer-events: none }
.ring circle { fill: var(--paper); stroke-width: 1.5 }
.ring path { fill: none }

@media screen and (min-width: 70rem) {
  .board { flex: 1; aspect-ratio: auto }
}

.reshaping .picture { --piece-opacity: 0.25 }
.handle.corner, .midpoint circle { fill: var(--paper); stroke: var(--blush) }
.handle.corner[aria-pressed="true"] { fill: var(--blush) }
.midpoint { outline: none; cursor: copy; touch-action: none }
.midpoint:focus-visible circle { stroke-width: 4 }
.midpoint path { stroke: var(--blush); stroke-width: 2; pointer-events: none }
