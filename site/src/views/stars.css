.stars {
  color: color-mix(in srgb, currentColor 22%, transparent);
  line-height: 1;
  white-space: nowrap;
}
.earned { color: var(--star, var(--gold)); }

/* Forced colors make every star the same color, so one that isn't earned is drawn hollow. */
@media (forced-colors: active) {
  .stars, .earned { color: inherit; }
  .stars > :not(.earned) { position: relative; visibility: hidden; }
  .stars > :not(.earned)::before { content: "☆"; position: absolute; visibility: visible; }
}
