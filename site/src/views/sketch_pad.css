.pad { cursor: crosshair }
.dot { fill: var(--wood); fill-opacity: 0.4 }
.corner { fill: var(--paper); stroke: var(--blush); stroke-width: 3 }

polyline { fill: none; stroke: var(--wood); stroke-width: 8; stroke-linejoin: round }
.next { stroke-width: 3; stroke-dasharray: 6 6 }

text { fill: var(--foreground); stroke: var(--paper); stroke-width: 6; paint-order: stroke; font-size: 15px }
