@import "stet/look";

@palette { color: #3f6b55; gray: warm }

:root {
  --font-heading: "Iowan Old Style", "Palatino Linotype", Palatino, Georgia, "Liberation Serif", serif;
  --radius: 10px;

  --linen: light-dark(#f7f2ec, #191719);
  --paper: light-dark(#fffdfa, #242124);
  --wood: light-dark(#9a7b58, #b3946f);
  --blush: light-dark(#b04a68, #f0a0b7);
  --water: light-dark(#2c6fa8, #8cc0ee);

  --fine: light-dark(#38704f, #86c7a0);
  --near: light-dark(#9c5f00, #f0b95a);
  --over: light-dark(#c42b3c, #ff8b94);
  --slack: light-dark(#6b6678, #b3aec2);

  /* A drawing shrinks with the window, so its labels are enlarged on a phone. */
  --label-scale: 1;
}

@media screen {
  body { background: var(--linen) }
}

@media screen and (max-width: 40rem) {
  :root { --label-scale: 1.6 }
}

.strain-fine { --strain: var(--fine) }
.strain-near { --strain: var(--near) }
.strain-over { --strain: var(--over) }
.strain-slack, .strain-unknown { --strain: var(--slack) }

svg text { text-anchor: middle; dominant-baseline: central; font-variant-numeric: tabular-nums }
