@import "stet/look";

@palette { color: #e2b04a; gray: warm }

:root {
  --font-heading: "Iowan Old Style", "Palatino Linotype", Palatino, Georgia, serif;
  --font-size: 15px;
  --gold: #f0c565;
  --faint: #c4b2a0;
  background: #120b0c;
}

/* Each coin has a bright color for its face, and a dark one for its edge and for its ink. */
.heller { --metal: #7fc7ad; --tarnish: #1f6350; }
.kreuzer { --metal: #e39160; --tarnish: #8a3c14; }
.ducat { --metal: #f4c542; --tarnish: #80590a; }
.groschen { --metal: #93b4e3; --tarnish: #2f4f86; }
.florin { --metal: #e9a3b8; --tarnish: #8d3455; }
.thaler { --metal: #d5d8dd; --tarnish: #4d535e; }

.hall {
  display: grid;
  grid-template-rows: auto 1fr;
  min-height: 100dvh;
  background: radial-gradient(60rem 34rem at 38% 30%, #4a2a20, #221213 55%, #120b0c);
  color: #f3e9d8;
}

.marquee { display: flex; align-items: center; gap: 0.5rem 1.5rem; padding: 0.6rem 1.25rem; }
.marquee h1 { margin: 0; color: var(--gold); font-size: 1.5rem; font-style: italic; font-weight: 500; white-space: nowrap; }

.tools { display: flex; gap: 0.25rem; }

.program { margin-inline: auto; border: 0; }
.program [role="tablist"], .program[role="tablist"] { gap: 0.15rem; }
.program [role="tab"] { height: auto; padding: 0.1rem 0.5rem 0.3rem; }
.billing { display: grid; justify-items: center; font-size: 0.72rem; }
.billing .numeral { font: 1.15rem/1.3 var(--font-heading); }

.hall > main { display: grid; justify-items: center; }
.floor {
  display: grid;
  grid-template: 1fr auto / minmax(0, 1fr) 24rem;
  gap: 0.6rem 1.5rem;
  width: min(100%, 90rem);
  margin: 0;
  padding: 0 1.25rem 1rem;
}
.spotlight { container-type: size; display: grid; place-items: center; min-height: 22rem; }

.paper {
  position: relative;
  display: grid;
  grid-column: 1 / -1;
  gap: 0.5rem;
  padding: 0.7rem 1rem;
  border-radius: 0.75rem;
  background: linear-gradient(#f8f0dc, #efe3c6);
  color: #2a1d12;
}
