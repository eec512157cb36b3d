.transport {
  display: flex;
  flex-wrap: wrap;
  align-items: center;
  gap: 0 0.75rem;
  scroll-margin-bottom: 0.25rem;
  font-variant-numeric: tabular-nums;
}
.track { display: flex; flex: 1 1 7rem; }
.track :global(input) { flex: 1; width: 0; min-width: 0; }
.end { margin: 0; color: #76634a; font-size: 0.85rem; }
.moment { width: 11em; margin: 0; font-weight: 600; white-space: nowrap; }
.latest { width: 23em; margin: 0; color: #5c4a33; }
.steps { display: flex; gap: 0.25rem; }
.steps :global(button) { background: #2a1d1214; touch-action: manipulation; }
.steps .play { width: 4.25rem; padding-inline: 0; background: #2a1d12; color: #fff6e6; }
.steps :global([aria-disabled="true"]) { opacity: 0.4; }

/* On a wide screen the score is held to the bottom, so this goes on top, and moves no button. */
@media (min-width: 52rem) {
  .transport { order: -1; }
}

@media (max-width: 70rem) {
  .word { display: none; }
  .steps :global(button:not(.play)) { width: 2.75rem; padding-inline: 0; }
}

@media (max-width: 52rem) {
  .track { flex-basis: calc(100% - 11.5rem); }
  .moment, .end, .latest { order: 1; max-width: 100%; font-size: 0.9rem; line-height: 1.3; }

  /* The longest event has to fit on one line, or the score would jump under a finger. */
  .latest { width: 24em; font-size: min(0.9rem, 3.6vw); }
  .end { margin-left: auto; }
  .end::before { content: "ends at "; }
}
