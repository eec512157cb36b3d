.stars {
  color: color-mix(in srgb, currentColor 22%, transparent);
  line-height: 1;
  white-space: nowrap;
}
.earned { color: var(--star, var(--gold)); }
