.held { opacity: 0.45; }
.ripples { fill: none; stroke: var(--tarnish); stroke-width: 0.5; }
.splash {
  fill: color-mix(in srgb, var(--metal) 45%, transparent);
  stroke: var(--tarnish);
  stroke-width: 0.8;
}
.spark { stroke: #c2261b; stroke-width: 3; stroke-linecap: round; }

.trail { fill: none; stroke: var(--tarnish); opacity: 0.55; }
.trail polyline { stroke-width: 2; stroke-linecap: round; stroke-linejoin: round; }
.trail circle { stroke-width: 0.6; stroke-dasharray: 1.5 2; }
.scuff { stroke: #c2261b; stroke-width: 2.5; stroke-linecap: round; opacity: 0.8; }

.callout {
  fill: #fff6e6;
  stroke: #2a1516;
  stroke-width: 7;
  stroke-linejoin: round;
  paint-order: stroke;
  font: italic 700 28px var(--font-heading);
  text-anchor: middle;
}
.callout.perfect { fill: var(--gold); font-size: 34px; }
.callout.count { font-size: 96px; }

@media (prefers-reduced-motion: reduce) {
  .ripples, .splash, .spark { display: none; }
}
