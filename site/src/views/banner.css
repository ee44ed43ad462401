.banner {
  display: flex;
  align-items: center;
  gap: 0.7rem;
  padding: 0.55rem 0.9rem;
  background: color-mix(in srgb, var(--tone) 10%, var(--paper));
}

.tone-success { --tone: var(--fine) }
.tone-warning { --tone: var(--near) }
.tone-danger { --tone: var(--over) }

.banner > :global(svg) { flex: none; width: 1.4rem; height: 1.4rem; color: var(--tone) }
p { display: grid; flex: 1; margin: 0; line-height: 1.35 }
strong { color: var(--tone) }
span { font-size: 0.8125rem }

/* A line that wrapped during a drag would move the board under the pointer. */
.steady p > * { overflow: hidden; text-overflow: ellipsis; white-space: nowrap }
