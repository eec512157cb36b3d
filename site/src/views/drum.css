/* The pointer's place is worked out from this box, so it has to have the picture's proportions. */
.drum { position: relative; width: min(100cqw, 100cqh * 720 / 590); user-select: none; }
.head {
  will-change: transform;
  position: relative;
  display: block;
  width: 100%;
  overflow: visible;
  touch-action: manipulation;
}
.movable { cursor: grab; }

.ring { outline: none; opacity: 0.55; }
.ring circle { fill: transparent; stroke: var(--tarnish); stroke-width: 0.6; }
.ring path { fill: var(--tarnish); }
.ring.selected { opacity: 1; }
.ring.selected circle { fill: color-mix(in srgb, var(--metal) 35%, transparent); stroke-width: 1; }
.ring:focus-visible circle { stroke: #111; stroke-width: 1.8; }
