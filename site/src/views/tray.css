section { display: grid; gap: 0.3rem }
.tiles { display: grid; grid-template-columns: repeat(auto-fit, minmax(4.4rem, 1fr)); gap: 0.3rem }

.tile {
  display: grid;
  justify-items: center;
  gap: 0;
  padding: 0.2rem 0 0.35rem;
  border-radius: var(--radius);
  background: var(--linen);
  font-size: 0.78rem;
  line-height: 1.2;
  text-align: center;
  cursor: grab;
  user-select: none;
}

.tile:hover { background: color-mix(in srgb, var(--blush) 14%, var(--paper)) }
.tile small { color: var(--muted-foreground); font-size: 0.7rem }
.tile.across { display: flex; align-items: center; justify-content: start; gap: 0.4rem; padding: 0.4rem 0.6rem }

.cable {
  display: grid;
  place-items: center;
  width: 1.4rem;
  height: 1.4rem;
  border-radius: 50%;
  background: var(--fine);
  color: var(--paper);
}

.carried { --thumbnail: 5rem; position: fixed; z-index: 10; translate: -50% -50%; pointer-events: none }
