/* On a layer of its own, the snare isn't painted again each time that a coin moves. */
.snare {
  will-change: transform;
  position: absolute;
  inset: 0;
  width: 100%;
  filter: drop-shadow(0 1.5rem 1.5rem #000a);
}
.contour { fill: none; stroke: #7a6136; stroke-opacity: 0.13; stroke-width: 1.5; }
.maker {
  fill: #7a6136;
  opacity: 0.4;
  font: 15px var(--font-heading);
  letter-spacing: 0.35em;
  text-anchor: middle;
}
