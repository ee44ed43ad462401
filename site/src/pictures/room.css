/* It's evening in the room, whatever the page's colors are. */
.room {
  position: relative;
  flex: 1 1 auto;
  aspect-ratio: 48 / 38;
  min-height: 0;
  margin: 0;
  border-radius: var(--room-radius, var(--radius));
  overflow: hidden;
  background: radial-gradient(ellipse at 50% 75%, #694a5e, #352a44 55%, #211c30);
  color-scheme: dark;
}

svg { position: absolute; inset: 0; width: 100%; height: 100% }

.wire path { fill: none; stroke: var(--strain); stroke-width: 1.8 }
.wire.strain-over path { stroke-width: 4 }
.wire path.sagging { stroke: var(--slack); stroke-width: 1.8 }
.wire circle { fill: var(--strain) }
.wire text { fill: #211c30; font-size: 13px; font-weight: 700 }

.timber { fill: #b3946f20; fill-rule: evenodd; stroke: #b3946f; stroke-width: 4.5; stroke-linejoin: round }
.cord { stroke: #d9b877; stroke-width: 1.2 }
.drip { fill: #a9d4f7; opacity: 0.75 }

.turn {
  position: absolute;
  inset: auto 0.6rem 0.3rem auto;
  display: flex;
  align-items: center;
  gap: 0.4rem;
  color: #eadff0;
  font-size: 0.72rem;
}

.turn input { width: 4.5rem; accent-color: #eadff0; opacity: 0.7 }

@media (prefers-reduced-motion: no-preference) {
  .drip { animation: drip 0.9s ease-out }
}

@keyframes drip {
  from { translate: 0 -40px; opacity: 0 }
}
