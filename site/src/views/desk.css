.desk {
  display: flex;
  flex-direction: column;
  gap: 0.75rem;
  min-width: 0;
  padding-top: clamp(0rem, 25dvh - 10.5rem, 9rem);
}
.billboard { display: flex; flex-wrap: wrap; align-items: center; gap: 0.15rem 0.4rem; }
.billboard h2 { margin: 0 auto 0 0; font: 500 1.7rem/2rem var(--font-heading); }
.billboard p { width: 100%; margin: 0; color: var(--faint); line-height: 1.4; }
.record {
  display: flex;
  align-items: center;
  gap: 0.15rem;
  margin-left: 0.3rem;
  color: var(--gold);
  font-size: 0.95rem;
}
.best { display: flex; align-items: center; gap: 0.4rem; }
.best button { margin-block: -0.125rem; }
.needless { visibility: hidden; transition: none; }

.purse { --token-size: 3.1rem; display: flex; gap: 0.15rem; }
.purse button {
  position: relative;
  display: grid;
  flex: 0 1 4.5rem;
  justify-items: center;
  justify-content: center;
  gap: 0.15rem;
  min-width: 0;
  padding: 0.35rem 0;
  border-radius: 0.6rem;
  color: var(--faint);
  font-size: 0.78rem;
}
.purse button:hover { background: #fff1; }
.purse button[aria-pressed="true"] {
  background: #fff2;
  color: var(--metal);
  box-shadow: inset 0 0 0 1px var(--metal);
}
.mark {
  position: absolute;
  top: 0.15rem;
  right: 0.15rem;
  display: grid;
  padding: 0.1rem;
  border-radius: 50%;
  background: #43302b;
  color: #f3e9d8;
}
.mark :global(svg) { width: 0.8rem; height: 0.8rem; }
.out .mark { background: var(--metal); color: #1a1010; }

.settings, .vacant {
  margin: 0;
  padding: 0.6rem 0.9rem 0.9rem;
  border: 1px solid #fff2;
  border-radius: 0.75rem;
  background: #0004;
}
.vacant {
  display: grid;
  place-items: center;
  min-height: 13rem;
  padding: 2rem;
  border-style: dashed;
  color: var(--faint);
  text-align: center;
}
.settings { display: grid; gap: 0.55rem; }
.settings header { display: flex; align-items: baseline; gap: 0.6rem; }
.settings h3 { margin: 0; color: var(--metal); font: 500 1.3rem var(--font-heading); }
.settings small { margin-right: auto; color: var(--faint); }
.segmented { display: flex; width: 100%; }
.segmented button { flex: auto; }

.dial { display: grid; grid-template-columns: auto 1fr; align-items: baseline; gap: 0.15rem; }
.reading { color: var(--faint); font-variant-numeric: tabular-nums; text-align: right; }
.slider { display: flex; grid-column: 1 / -1; align-items: center; gap: 0.5rem; }
.slider :global(input) { flex: 1; min-width: 0; --primary: var(--metal); accent-color: var(--metal); }

/* On a phone, the title goes above the drum, and the controls go below the score. */
@media (max-width: 52rem) {
  .desk { display: contents; }
  .billboard { order: -1; }
  .purse, .settings, .vacant { order: 1; }
  .purse { justify-content: center; }
  .vacant { min-height: 0; }
}

@media (forced-colors: active) {
  .purse button[aria-pressed="true"] { background: Highlight; color: HighlightText; }
}
