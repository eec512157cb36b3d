.sheet {
  --names: 7.25rem;
  --verdicts: 14.5rem;
  --lane: 1.95rem;
  --numbers: 0.9rem;
  --bells: 1.6rem;
  position: relative;
  padding-top: calc(var(--numbers) + var(--bells));
}
.sheet ol { position: relative; margin: 0; padding: 0; list-style: none; }
.sheet.roomy { --lane: 2.6rem; }
.unfilled { height: var(--lane); margin: 0; border-top: 1px solid #2a1d1218; }
.unfilled button {
  display: flex;
  align-items: center;
  justify-content: start;
  gap: 0.5rem;
  height: 100%;
  min-height: 0;
  padding: 0 0.5rem;
  color: #76634a;
  font-style: italic;
}

.ruler {
  position: absolute;
  inset: 0 var(--verdicts) 0 var(--names);
  border-right: 3px double #2a1d1288;
}
.ruler > div { position: absolute; top: calc(var(--numbers) + var(--bells)); bottom: 0; }
.window { background: #2a1d120e; }
.beat { border-left: 1px solid #2a1d121c; }
.ruler > .downbeat {
  top: 0;
  padding-left: 0.25rem;
  border-color: #2a1d1266;
  color: #76634a;
  font: italic 0.85rem/1 var(--font-heading);
}
.ruler > .playhead { z-index: 1; top: 0; border-left: 2px solid #2a1d12; }

/* A target is one beat wide, and its bell is no wider, so that it can't reach the next. */
.target { translate: -50%; color: #8d1a28; pointer-events: none; }
.target::before { content: ""; position: absolute; inset: 0 calc(50% - 1px); background: #8d1a28; }
.target :global(svg) {
  position: absolute;
  inset: auto 0 calc(100% + 0.15rem);
  width: min(1.4rem, 100% - 0.25px);
  height: calc(var(--bells) - 0.2rem);
  margin-inline: auto;
  background: #f5ecd5;
  transform-origin: top;
  transition: scale 0.12s, rotate 0.12s;
}
.target.claimed :global(svg) { fill: #8d1a2855; }
.target.perfect :global(svg) { fill: #f4b81f; }
.target.ringing :global(svg) { scale: 1.3; rotate: 14deg; }

/* If the sheet grew with each bell, the hooks would move out from under the pointer. */
.sheet.editable ol { min-height: calc(6 * var(--lane)); }
.hook {
  position: absolute;
  top: calc(var(--numbers) + var(--bells) - 1.75rem);
  height: 1.75rem;
  min-height: 0;
  padding: 0;
  border-radius: 0.4rem;
  translate: -50%;
}
.hook:enabled:hover { background: #8d1a2822; }
.hook[aria-pressed="false"]:enabled::after {
  content: "";
  position: absolute;
  top: 0.6rem;
  left: calc(50% - 0.25rem);
  width: 0.5rem;
  height: 0.5rem;
  border: 1.5px solid #8d1a28;
  border-radius: 50%;
  background: #f5ecd5;
}

@media (max-width: 52rem) {
  .sheet, .sheet.roomy { --names: 1.9rem; --verdicts: 4.9rem; --lane: 2.2rem; --bells: 1.3rem; }
  .target.ringing :global(svg) { scale: 1 1.3; rotate: none; }
}

/* Forced colors would wipe out the lines and the shading, and lay a pressed hook over its bell. */
@media (forced-colors: active) {
  .window, .target { forced-color-adjust: none; }
  .window { background: color-mix(in srgb, CanvasText 10%, transparent); }
  .target { color: CanvasText; }
  .target::before { inset-inline: calc(50% - 2px); background: LinkText; }
  .target :global(svg) { background: Canvas; }
  .target.claimed :global(svg) { fill: color-mix(in srgb, CanvasText 35%, transparent); }
  .target.perfect :global(svg) { fill: CanvasText; }
  .hook[aria-pressed="true"], .hook[aria-pressed="true"]:enabled:hover { background: none; }
}
