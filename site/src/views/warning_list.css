.warning-note {
  display: flex;
  gap: 0.5rem;
  max-width: none;
  margin: 0;
  padding: 0.55rem 0.7rem;
  border-radius: var(--radius);
  background: color-mix(in srgb, var(--near) 9%, var(--paper));
  font-size: 0.8125rem;
  line-height: 1.35;
  break-inside: avoid;
}

.warning-note :global(svg) { flex: none; margin-top: 0.1rem; color: var(--near) }

.warning-mark { display: inline-flex; flex: none; margin-inline: 0.2em; vertical-align: -0.2em }
.warning-mark :global(svg) { width: 1.15em; height: 1.15em; stroke-width: 2.5 }
