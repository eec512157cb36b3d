@import "stet/look";

@palette { color: #e2b04a; gray: warm }

:root {
  --font-heading: "Iowan Old Style", "Palatino Linotype", Palatino, Georgia, serif;
  --font-size: 15px;
  --gold: #f0c565;
  --faint: #c4b2a0;
  background: #120b0c;
}

/* Each coin has a bright color for its face, and a dark one for its edge and for its ink. */
.heller { --metal: #7fc7ad; --tarnish: #1f6350; }
.kreuzer { --metal: #e39160; --tarnish: #8a3c14; }
.ducat { --metal: #f4c542; --tarnish: #80590a; }
.groschen { --metal: #93b4e3; --tarnish: #2f4f86; }
.florin { --metal: #e9a3b8; --tarnish: #8d3455; }
.thaler { --metal: #d5d8dd; --tarnish: #4d535e; }

.hall {
  display: grid;
  grid-template: auto 1fr / minmax(0, 1fr);
  min-height: 100dvh;
  background: radial-gradient(60rem 34rem at 38% 30%, #4a2a20, #221213 55%, #120b0c);
  color: #f3e9d8;
}

.marquee { display: flex; align-items: center; gap: 0.5rem 1.5rem; padding: 0.6rem 1.25rem; }
.marquee h1 {
  margin: 0;
  color: var(--gold);
  font-size: 1.5rem;
  font-style: italic;
  font-weight: 500;
  white-space: nowrap;
}

.tools { display: flex; gap: 0.25rem; }

.program { gap: 0.15rem; margin-inline: auto; }
.program [role="tab"] { height: auto; padding: 0.1rem 0.5rem 0.3rem; }
.billing { display: grid; justify-items: center; font-size: 0.72rem; }
.billing .numeral { font: 1.15rem/1.3 var(--font-heading); }

.hall > main { display: grid; grid-template-columns: minmax(0, 1fr); justify-items: center; }
.floor {
  display: grid;
  grid-template: 1fr auto / minmax(0, 1fr) 24rem;
  gap: 0.6rem 1.5rem;
  width: min(100%, 90rem);
  margin: 0;
  padding: 0 1.25rem 1rem;
}
.spotlight {
  container-type: size;
  position: relative;
  display: grid;
  place-items: center;
  min-height: 18rem;
}

/* This lies over the drum's shell and takes no room, since it may go in the middle of a drag. */
.troubles {
  position: absolute;
  bottom: 0;
  padding: 0.3rem 0.8rem;
  border: 1px solid var(--gold);
  border-radius: 0.5rem;
  background: #2a1d12;
  line-height: 1.25;
  text-align: center;
  pointer-events: none;
}
.troubles:empty { display: none; }
.troubles p { margin: 0; line-height: inherit; }

/* Two at once have to fit below the coins too. */
.troubles:has(p + p) { padding-block: 0.1rem; font-size: 0.8rem; line-height: 1.15; }

.paper {
  position: relative;
  will-change: transform;
  display: grid;
  grid-column: 1 / -1;
  grid-template-columns: minmax(0, 1fr);
  gap: 0.5rem;
  padding: 0.7rem 1rem;
  border-radius: 0.75rem;
  background: linear-gradient(#f8f0dc, #efe3c6);
  color: #2a1d12;
}

@media (max-width: 52rem) {
  .hall { background: radial-gradient(30rem 22rem at 50% 20rem, #4a2a20, #221213 60%, #120b0c); }
  .marquee { flex-wrap: wrap; justify-content: space-between; gap: 0; padding: 0.4rem 0.6rem; }
  .program { order: 1; justify-content: space-between; gap: 0; width: 100%; }
  .program [role="tab"] { padding-inline: 0.1rem; }
  .floor { display: flex; flex-direction: column; padding: 0.25rem 0.6rem 1rem; }
  .spotlight { height: min(77vw, 50dvh); min-height: 0; }
  .paper { padding: 0.6rem; }
}

@media (min-width: 70rem) {
  .floor:has(.logbook) { grid-template-columns: 22rem minmax(0, 1fr) 24rem; }
}

/* A small laptop should still show the drum and the whole score together, with a study's controls.
   It's the same out of a study, or the desk would jump under the press that ends one. */
@media (min-width: 52rem) and (max-height: 49.5rem) {
  :root { --font-size: 13.5px; --spacing: 3.5px; font-size: 82.5%; }
}
