.particulars { display: grid; gap: 0.8rem; padding: 0.9rem }

.sheet { --background: white; --piece-opacity: 0.55; --label-scale: 1; color: var(--foreground); font-size: 0.8125rem; print-color-adjust: exact }
.sheet > :global(* + *) { margin-top: 1rem }
section:not(#pieces, #steps) { break-inside: avoid }
h3, h3 + p { break-after: avoid }
.sheet section > :global(* + *) { margin: 0.45rem 0 0 }

hgroup { overflow-wrap: anywhere }
h2 { font-size: 2rem }
h3 { font-size: 1.15rem }
p, li { max-width: none; margin: 0; font-size: inherit }
ul { margin-bottom: 0 }
.kicker { color: var(--blush); font-weight: 700 }
.notes { margin-top: 0.5rem; color: var(--foreground); white-space: pre-line }
.notice, .refusal { display: flex; flex: 0 1 17rem; align-items: center; gap: 0.3rem; padding: 0.35rem 0.5rem; border: 2px solid; border-radius: var(--radius); background: white; color: var(--near); font-weight: 700; line-height: 1.25 }
.refusal { flex-basis: 100%; scroll-margin-top: 16rem; color: var(--over); overflow-wrap: anywhere }
.sheet :global(.banner) { flex-wrap: wrap }
.sheet :global(.banner [role=status]) { flex-basis: 12rem }
.no-order { color: var(--over); font-weight: 700 }

figure { max-width: 34rem; margin-inline: auto; text-align: center }
figure svg { width: 100%; overflow: visible }
.piece-number { fill: #2d2a32; stroke: white; stroke-width: 6; stroke-linejoin: round; paint-order: stroke; font-size: 22px; font-weight: 700 }
.leader line { stroke: #2d2a32; stroke-width: 2 }
.leader circle { fill: #2d2a32; stroke: white }

.sheet :global(.schedule :is(th, td)) { height: auto; min-width: 0; padding: 0.2rem 0.4rem; font-size: 0.78rem }
.sheet :global(.schedule tr) { break-inside: avoid }
:is(#pieces, #steps) :global(.schedule tr > :nth-child(2)) { min-width: 5rem; overflow-wrap: anywhere }
.crowded :global(.schedule.schedule :is(th, td)) { padding-inline: 0.15rem; font-size: 0.68rem }
.totaled :global(tbody tr:last-child) { font-weight: 700 }

.signatures { display: grid; grid-template-columns: 2fr 2fr 1fr; gap: 1.5rem; padding-top: 2.4rem }
.signatures span { border-top: 1px solid; padding-top: 0.2rem }

@media screen {
  .desk { display: grid; grid-template-columns: minmax(0, 52rem); justify-content: center; align-items: start; gap: 1rem; padding-bottom: 2rem }
  .sheet { padding: clamp(0.9rem, 4vw, 2.8rem); background: white; box-shadow: 0 2px 14px #3a2a1a22 }
}

@media screen and (min-width: 70rem) {
  .desk { grid-template-columns: 16rem minmax(0, 52rem) }
  .particulars { position: sticky; top: 1rem }
}

@media print {
  .particulars { display: none }
}
