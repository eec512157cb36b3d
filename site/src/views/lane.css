.lane {
  position: relative;
  display: grid;
  grid-template-columns: var(--names) minmax(0, 1fr) var(--verdicts);
  align-items: center;
  height: var(--lane);
  margin: 0;
  border-top: 1px solid #2a1d1218;
}
.lane.selected { background: color-mix(in srgb, var(--metal) 16%, transparent); }
.name {
  display: flex;
  align-items: center;
  justify-content: start;
  gap: 0.45rem;
  height: 100%;
  min-height: 0;
  padding: 0 0.4rem;
  color: var(--tarnish);
  font-weight: 600;
}

.name:disabled { opacity: 1; }

path, .pencil-rattle { fill: none; vector-effect: non-scaling-stroke; }
.handles { stroke: var(--tarnish); stroke-width: 5; stroke-linecap: round; }
.leeway { fill: color-mix(in srgb, var(--metal) 70%, var(--tarnish)); opacity: 0.25; }
.hairpin { stroke: var(--tarnish); stroke-width: 1.25; }
.rattle { fill: color-mix(in srgb, var(--metal) 55%, var(--tarnish)); }
.knock { stroke: #c2261b; stroke-width: 7; stroke-linecap: round; }
.knock-halo { stroke: #fff6e6; stroke-width: 10; stroke-linecap: round; }
.miss { stroke: #2a1d12; stroke-width: 2; stroke-dasharray: 2 3; }
.ending { stroke: var(--tarnish); stroke-width: 3; }

.pencil { --lead: #5f5b57; }
.pencil-rattle { stroke: var(--lead); stroke-width: 0.75; opacity: 0.6; }
.hatching { stroke: var(--lead); stroke-width: 100; stroke-dasharray: 1 2; opacity: 0.45; }
.pencil-knock { stroke: #c2261b; stroke-width: 8; stroke-linecap: round; }
.hollow { stroke: #fff6e6; stroke-width: 5; stroke-linecap: round; }
.pencil-miss { stroke: var(--lead); stroke-width: 2; stroke-dasharray: 2 3; opacity: 0.55; }
.pencil-ending { stroke: var(--lead); stroke-width: 3; opacity: 0.55; }

.running-on, .pencil-running-on {
  position: absolute;
  top: 50%;
  right: calc(var(--verdicts) + 0.3rem);
  padding: 0 0.4rem;
  border-radius: 1rem;
  background: #fff6e6;
  color: var(--tarnish);
  font-size: 0.75rem;
  font-weight: 600;
  line-height: 1.3;
  translate: 0 -50%;
  pointer-events: none;
}

.verdict, .pencil-verdict {
  display: flex;
  align-items: baseline;
  gap: 0.5rem;
  margin: 0;
  padding: 0 0.4rem 0 0.9rem;
  font-variant-numeric: tabular-nums;
  white-space: nowrap;
}
.verdict small { color: #a3231a; }
.verdict b { margin-left: auto; }
.verdict.perfect { color: #1f6350; font-weight: 600; }
.pencil-running-on, .pencil-verdict { color: var(--lead); font-style: italic; font-weight: 400; }
.pencil-running-on { outline: 1px dashed var(--lead); outline-offset: -1px; }

@media (max-width: 52rem) {
  .name { padding: 0 0.2rem; }
  .name span { display: none; }
  .verdict, .pencil-verdict { padding: 0 0 0 0.3rem; font-size: 0.75rem; line-height: 1.2; }
  .verdict { flex-wrap: wrap; gap: 0; }
  .pencil-verdict { white-space: normal; }
  .miss-by { width: 100%; }
  .verdict small { font-size: 0.7rem; }
}

/* A drawing keeps its own colors when they're forced, though the paper may have turned black. */
@media (forced-colors: active) {
  .handles, .hairpin, .miss, .ending, .pencil-knock { stroke: CanvasText; }
  .hollow { stroke: Canvas; }
  .rattle { opacity: 0.75; }
  .pencil { --lead: CanvasText; }
}
