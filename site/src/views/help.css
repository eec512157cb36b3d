.help { width: min(38rem, 100vw - 2rem); max-width: none; }
.help h2, .help h3 {
  margin: 0;
  color: var(--gold);
  font: italic 500 1.6rem var(--font-heading);
  outline: none;
}
.help h3 { margin-top: 1rem; font-size: 1.25rem; }
.help p { margin: 0.6rem 0; }
