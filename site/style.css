@import "stet/look";

@palette { color: #3f6b55; gray: warm }

:root {
  --font-heading: "Iowan Old Style", "Palatino Linotype", Palatino, Georgia, "Liberation Serif", serif;
  --radius: 10px;

  --linen: light-dark(#f7f2ec, #191719);
  --paper: light-dark(#fffdfa, #242124);
  --wood: light-dark(#9a7b58, #b3946f);
  --blush: light-dark(#b04a68, #f0a0b7);
  --water: light-dark(#2c6fa8, #8cc0ee);

  --fine: light-dark(#38704f, #86c7a0);
  --near: light-dark(#9c5f00, #f0b95a);
  --over: light-dark(#c42b3c, #ff8b94);
  --slack: light-dark(#6b6678, #b3aec2);

  /* A drawing shrinks with the window, so its labels are enlarged on a phone. */
  --label-scale: 1;
}

@media screen {
  html, body { background: var(--linen) }
}

@media screen and (max-width: 40rem) {
  :root { --label-scale: 1.6 }
}

.strain-fine { --strain: var(--fine) }
.strain-near { --strain: var(--near) }
.strain-over { --strain: var(--over) }
.strain-slack, .strain-unknown { --strain: var(--slack) }

svg text { text-anchor: middle; dominant-baseline: central; font-variant-numeric: tabular-nums }

h1, h2, h3 { margin: 0; font-family: var(--font-heading) }
h2 { font-size: 1.1rem }
dialog h2 { margin-bottom: 0.7rem; font-size: 1.4rem }

.app { display: grid; grid-template: auto minmax(0, 1fr) / minmax(0, 1fr); gap: 0.6rem }

.masthead { display: flex; flex-wrap: wrap; align-items: center; justify-content: space-between; gap: 0.4rem 1rem }
.masthead h1 { display: flex; align-items: center; gap: 0.45rem; font-size: 1.3rem }
.masthead h1 svg { color: var(--blush) }
.masthead .row { --gap: 0.35rem }

.screen { height: 100%; margin: 0; padding: 0 }

/* Each screen has its tools on the left, its picture in the middle and its figures on the right. */
.workspace { display: grid; grid-template-columns: minmax(0, 1fr); gap: 0.75rem }
.panel { border: 1px solid var(--border); border-radius: 14px; background: var(--paper) }
.stage { display: flex; flex-direction: column; overflow: hidden }
.tools, .readout { position: relative; display: grid; align-content: start; gap: 0.85rem; padding: 0.85rem }
.tools[inert] { opacity: 0.5 }

@media screen {
  .app { padding: 0.6rem 0.75rem 0.75rem }
}

@media screen and (max-width: 45rem) {
  .masthead .row { --gap: 0; flex: 1 1 100%; justify-content: space-between }
  .masthead .ghost { min-width: 0; width: auto; padding-inline: 0.5rem }
  .tray { grid-template-columns: 1fr 1fr; column-gap: 0.3rem }
  .tray > :nth-child(-n + 2) { grid-column: span 2 }
}

@media screen and (45rem < width < 70rem) {
  .workspace { grid-template: "tools stage" "readout readout" / var(--tools-width, 14rem) minmax(0, 1fr) }
  .tools { grid-area: tools; max-height: 56rem; overflow-y: auto }
  .readout { grid-area: readout; grid-template-columns: 1fr 1fr; align-items: start }
}

@media screen and (min-width: 70rem) {
  .app { height: max(100dvh, 44rem) }
  .workspace { grid-template: "tools stage readout" 100% / var(--tools-width, 14rem) minmax(0, 1fr) clamp(21rem, 24vw, 28rem); height: 100% }
  .tools { grid-area: tools; overflow-y: auto }
  .stage { grid-area: stage }
  .readout { grid-area: readout; grid-auto-rows: max-content; overflow-y: auto }
}

/* This keeps its height whatever is selected, or the board would move under a pressed pointer. */
.inspector {
  --thumbnail: 2rem;
  display: grid;
  flex: none;
  grid-template-columns: minmax(0, 1fr);
  align-content: start;
  gap: 0.4rem;
  min-height: 10.25rem;
  padding: 0.6rem 0.9rem;
  border-top: 1px solid var(--border);
  outline: none;
}

.inspector header { display: flex; flex-wrap: wrap; align-items: center; gap: 0.3rem; min-height: 2rem }
.inspector h2 { flex: 1 1 5rem; overflow: hidden; text-overflow: ellipsis; white-space: nowrap }
.inspector h2.whole { flex-basis: auto; white-space: normal }
.inspector p { max-width: none; margin: 0; color: var(--muted-foreground); font-size: 0.78rem; line-height: 1.3 }
.inspector footer { display: flex; flex-wrap: wrap; align-items: center; gap: 0.3rem 0.5rem }
.inspector .fields { display: flex; flex-wrap: wrap; align-items: end; gap: 0.4rem 0.5rem }
.inspector label { flex: 1 1 5.2rem; gap: 0.15rem; min-width: 0; max-width: 9rem; margin: 0; font-size: 0.78rem; white-space: nowrap }
.inspector label.name { flex-grow: 4; max-width: 16rem }
.inspector label.tick { flex: none; gap: 0.35rem; padding-block: 0.45rem }

/* Here the stage is too narrow for one row of a piece's fields, so its place gets a second. */
@media screen and (70rem <= width < 76rem) {
  .inspector { min-height: 13.25rem }
  .inspector label.name { flex-basis: calc(100% - 20rem) }
}

.toolbar { display: flex; flex-wrap: wrap; align-items: center; justify-content: space-between; gap: 0.4rem 1rem; padding: 0.45rem 0.9rem }

@media print {
  html, body { background: white }
  .app { display: block }
  .masthead { display: none }
  :focus-visible { outline: none }
}
