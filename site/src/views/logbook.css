.logbook { display: flex; flex-direction: column; grid-column: 1 / -1; order: 1; gap: 0.3rem; }
.logbook h2 { margin: 0; padding: 0 0.5rem; font: 500 1.3rem var(--font-heading); }
.logbook p { margin: 0; padding: 0 0.5rem; color: var(--faint); }
.logbook ol { margin: 0; padding: 0; list-style: none; }
.logbook li { margin: 0; }
.logbook button {
  display: block;
  width: 100%;
  min-height: 0;
  padding: 0.2rem 0.5rem;
  border-radius: 0.4rem;
  outline-offset: -2px;
  color: var(--faint);
  font-size: 0.95rem;
  font-variant-numeric: tabular-nums;
  line-height: 1.3;
  text-align: start;
  white-space: normal;
}
.logbook button:hover { background: #fff1; }
.logbook button[aria-current="true"] { background: #fff2; color: var(--gold); }

@media (pointer: coarse) {
  .logbook button { padding-block: 0.5rem; }
}

@media (max-width: 52rem) {
  .logbook { order: 0; }
}

/* With room to spare, the list stands beside the drum, and scrolls so that it's no taller. */
@media (min-width: 70rem) {
  .logbook {
    contain: size;
    grid-area: 1 / 1;
    order: 0;
    padding-top: clamp(0rem, 25dvh - 10.5rem, 9rem);
  }
  .logbook ol { overflow-y: auto; }
}

@media (forced-colors: active) {
  .logbook button[aria-current="true"] { background: Highlight; color: HighlightText; }
}
