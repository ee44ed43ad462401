.last-badge { scale: var(--label-scale); color: var(--water) }
rect { fill: var(--paper); stroke: currentColor; stroke-width: 1.5 }
text { fill: currentColor; font-size: 13px; font-weight: 700 }
