.wire { fill: none; stroke: var(--wood); stroke-opacity: 0.2 }
.frame { fill-rule: evenodd; stroke: var(--wood); stroke-width: 8; stroke-linejoin: round }

.support {
  fill: var(--fine);
  fill-opacity: 0.07;
  stroke: var(--fine);
  stroke-width: 1.5;
  stroke-dasharray: 6 5;
}
.support.tipping { fill: var(--over); stroke: var(--over) }

.pieces { opacity: var(--piece-opacity, 1) }

/* The patches in drawing.stet leave room for the fonts and strokes from here to the legend. */
.dimension path { fill: none; stroke: var(--muted-foreground); stroke-opacity: 0.45 }
.dimension text { fill: var(--muted-foreground); font-size: calc(13px * var(--label-scale)) }

.slant line { stroke: var(--strain); stroke-width: calc(2.5px * var(--label-scale)) }
.slant.strain-slack line { stroke-dasharray: 4 6 }
.end { scale: var(--label-scale); font-size: 12px; font-weight: 700 }
.end rect { fill: var(--paper); stroke: var(--strain); stroke-width: 2 }
.end text { fill: var(--strain) }

.marker { scale: var(--label-scale); font-size: 15px; font-weight: 700 }
.marker circle { fill: var(--strain); stroke: var(--paper); stroke-width: 3 }
.letter { fill: var(--paper) }
.tag rect { fill: var(--paper); stroke: var(--strain); stroke-width: 1.5 }
.tag text { fill: var(--strain) }
.strain-over .tag rect { fill: var(--strain) }
.strain-over .tag text { fill: var(--paper) }
.strain-slack .tag rect { stroke-dasharray: 4 3 }

.balance { color: #2d2a32; transition: translate 0.25s ease-out }
.balance.tipping { color: #c42b3c }
.balance.wide { scale: calc(var(--wide-scale) * var(--label-scale)) }
.balance.wide circle { stroke-width: 1 }
.balance circle { fill: white; stroke: currentColor; stroke-width: 2 }
.balance path { fill: currentColor }

.legend { display: flex; flex-wrap: wrap; gap: 0.2rem 0.9rem; margin: 0; padding: 0 }
.legend li { display: flex; align-items: center; gap: 0.3rem; margin: 0; color: var(--muted-foreground); font-size: 0.75rem }
.legend svg { width: 1rem; height: 1rem }
