.staff {
  height: calc(var(--lane) - 1px);
  cursor: ew-resize;
  touch-action: pan-y pinch-zoom;
  user-select: none;
}

/* The margin keeps the dot on a hairpin's point whole, and a long rattle out of the verdict. */
.staff svg {
  display: block;
  width: 100%;
  height: 100%;
  overflow: visible;
  clip-path: inset(0 0 0 -4px);
}
