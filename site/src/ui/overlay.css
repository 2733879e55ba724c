text { text-anchor: middle }

.glow { fill: none; stroke: var(--amber); stroke-width: 36; stroke-linecap: round; opacity: 0.5 }

.reading {
  fill: #b4380c;
  stroke: #fffdf7;
  stroke-width: 10;
  paint-order: stroke;
  font: 700 42px var(--font-sans);
}

.ring { fill: #d92d2022; stroke: var(--alarm); stroke-width: 7 }
.pin { fill: var(--alarm); stroke: #fff; stroke-width: 5 }
.marker text { fill: #fff; font: 700 44px var(--font-sans) }
.invitation { fill: #6d655a; font: italic 80px var(--font-heading) }
