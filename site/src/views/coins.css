.definitions { position: absolute; width: 0; height: 0; }
.token {
  display: block;
  width: var(--token-size, 1.25rem);
  height: var(--token-size, 1.25rem);
  flex: none;
}

.metal { fill: var(--metal); }
.engraved { fill: none; stroke: var(--tarnish); stroke-width: 2; opacity: 0.7; }
.beads { stroke-width: 3.5; stroke-linecap: round; stroke-dasharray: 0 1; }

/* Without geometricPrecision, the browser makes a new font for each angle that a coin passes. */
.initial {
  text-rendering: geometricPrecision;
  fill: var(--tarnish);
  font: 700 44px var(--font-heading);
  text-anchor: middle;
}

.edge {
  fill: var(--tarnish);
  stroke: var(--tarnish);
  stroke-width: 2px;
  vector-effect: non-scaling-stroke;
}
.shadow { fill: #3b2a14; opacity: 0.22; }
