.walkthrough { --tools-width: 16rem }
.stage { --room-radius: 0 }
.toolbar { padding-bottom: 0.8rem }

.instruction { margin: 0; padding: 0.8rem 0.9rem 0.2rem; overflow-wrap: anywhere }
.instruction h2 { font-size: 1.5rem }

p { margin: 0 }
.warnings { display: grid; gap: 0.3rem; padding: 0.2rem 0.9rem }
.changed { padding-inline: 0.9rem; color: var(--near); font-weight: 700 }
.tools { gap: 0.4rem; grid-template-columns: minmax(0, 1fr) }
.tools p { font-size: 0.8125rem }

ol { --thumbnail: 2.1rem; margin: 0; padding: 0; list-style: none }
li { margin: 0 }
li span { flex: 1; overflow: hidden; text-align: start; text-overflow: ellipsis; white-space: nowrap }
.named { display: flex; flex: 1; flex-wrap: wrap; align-items: center; column-gap: 0.35rem; min-width: 0 }
.named span { flex: 0 1 auto }

li button {
  display: flex;
  align-items: center;
  gap: 0.6rem;
  width: 100%;
  min-height: 2.6rem;
  padding: 0 0.5rem;
  border-radius: var(--radius);
}

li button:hover { background: var(--linen) }
li button[aria-pressed="true"] { background: color-mix(in srgb, var(--blush) 14%, var(--paper)); font-weight: 700 }

li b {
  display: grid;
  place-items: center;
  width: 1.5rem;
  height: 1.5rem;
  border: 1px solid var(--blush);
  border-radius: 50%;
  color: var(--blush);
  font-size: 0.75rem;
}

li :global(.warning-mark) { margin-inline: -0.2rem; color: var(--near) }
li b.done { background: var(--blush); color: var(--paper) }

.locator { --label-scale: 1.7; width: 100%; max-height: 22rem }
.newest { fill: none; stroke: var(--blush); stroke-width: 6 }

.blocked { max-width: 34rem; margin: 0.5rem auto }
.blocked > div { display: grid; justify-items: start; gap: 0.6rem; padding: 1rem }
