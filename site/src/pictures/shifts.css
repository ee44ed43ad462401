.shift { color: var(--blush) }
line { stroke: currentColor; stroke-linecap: round; stroke-opacity: 0.55 }
.label { scale: var(--label-scale) }
rect { fill: currentColor; stroke: currentColor; stroke-width: 1.5 }
text { fill: var(--paper); font-size: 14px; font-weight: 700 }

.lifting line { stroke-dasharray: 2 10 }
.lifting rect { fill: var(--paper) }
.lifting text { fill: currentColor }
