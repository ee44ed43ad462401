.shapes { display: grid; grid-template-columns: repeat(4, 1fr); gap: 0.3rem }

.shapes button {
  display: grid;
  justify-items: center;
  gap: 0.1rem;
  padding: 0.4rem 0 0.3rem;
  border-radius: var(--radius);
  background: var(--linen);
  font-size: 0.78rem;
}

.shapes button:hover { background: color-mix(in srgb, var(--blush) 14%, var(--paper)) }
.shapes :global(svg) { width: 1.4rem; height: 1.4rem; color: var(--wood) }
