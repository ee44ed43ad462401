.gauges { display: grid; gap: 0.6rem }
header { display: flex; align-items: baseline; justify-content: space-between }
ul { display: grid; gap: 0.6rem; margin: 0; padding: 0 }
li { display: grid; grid-template-columns: auto 1fr 5.5rem; align-items: center; gap: 0.55rem }

.letter {
  display: grid;
  place-items: center;
  width: 1.6rem;
  height: 1.6rem;
  border-radius: 50%;
  background: var(--strain);
  color: var(--paper);
}

.gauge {
  display: grid;
  grid-template-columns: 2.6rem 1fr minmax(2.1rem, auto);
  align-items: center;
  gap: 0.3rem;
  color: var(--muted-foreground);
  font-size: 0.75rem;
}

.track { position: relative; height: 0.5rem; border-radius: 1rem; background: var(--border) }
.mark { position: absolute; inset-block: -0.2rem; width: 2px; background: var(--muted-foreground) }

.fill {
  display: block;
  height: 100%;
  border-radius: inherit;
  background: var(--strain);
  opacity: 0.45;
  transition: width 0.25s ease-out, opacity 0.25s;
}

.figure { font-size: 0.8125rem; font-variant-numeric: tabular-nums; text-align: end }
.current .fill { opacity: 1 }
.current .figure, .strain-over .figure { color: var(--strain); font-weight: 700 }

.totals {
  display: flex;
  justify-content: space-between;
  margin: 0;
  padding-top: 0.6rem;
  border-top: 1px solid var(--border);
}

dt { color: var(--muted-foreground); font-size: 0.75rem }
dd { margin: 0; font: 600 1.3rem var(--font-heading) }
.totals > :nth-child(2) dd { color: var(--water) }
