.podium { display: flex; flex-wrap: wrap; align-items: center; gap: 0.5rem; }
.primary {
  min-width: 8rem;
  background: #8d1a28;
  color: #fff6e6;
  font-size: 1.05rem;
  font-weight: 600;
}
.by-hand { min-width: 7.25rem; background: #2a1d1214; touch-action: manipulation; }
.by-hand.armed { background: #f4b81f; font-weight: 600; }
.study[aria-pressed="true"] { background: #2a1d12; color: #fff6e6; }
.next { background: #2a1d12; color: #fff6e6; }

.notice {
  --star: #d99a06;
  display: flex;
  align-items: center;
  gap: 0.7rem;
  margin: 0 0 0 auto;
  color: #5c4a33;
  font: italic 1.1rem var(--font-heading);
}
.notice strong { color: #2a1d12; font-size: 1.6rem; font-style: normal; white-space: nowrap; }
.notice :global(.stars) { font-size: 1.6rem; font-style: normal; }

/* The notice has a line to itself, which is tall enough for a result, so that nothing jumps. */
@media (max-width: 62rem) {
  .podium > button { padding-inline: 0.6rem; }
  .primary, .by-hand { flex: 1; min-width: 0; }
  .podium::before { content: ""; order: 1; width: 100%; margin-block: -0.25rem; }
  .notice {
    flex: 1;
    order: 2;
    gap: 0.5rem;
    min-height: 2.5rem;
    margin: 0;
    font-size: 1rem;
    line-height: 1.15;
  }
  .notice strong, .notice :global(.stars) { font-size: 1.25rem; }
  .next { order: 3; }
}

/* This leaves room for the longest result, on the buttons' line. */
@media (max-width: 72rem) {
  .next span { position: absolute; clip-path: inset(50%); }
  .ghost :global(svg) { display: none; }
}

/* Four buttons share a phone's row only without their icons. */
@media (max-width: 30rem) {
  .podium { column-gap: 0.25rem; }
  .podium > button:not(.next) { padding-inline: 0.5rem; font-size: min(1rem, 4.2vw); }
  .podium > button:not(.next) :global(svg) { display: none; }
}

/* Here a result may wrap, so it has room for both its wordings, as Reception explains. */
@media (max-width: 30rem) {
  .reception { display: grid; align-items: center; }
  .reception > span, .reception::after { grid-area: 1 / 1; }
  .reception::after { content: attr(data-unsaid); visibility: hidden; }
}
