.scrubber {
  position: absolute;
  z-index: 2;
  inset: 0 var(--verdicts) 0 var(--names);
  cursor: col-resize;
  touch-action: pan-y pinch-zoom;
  user-select: none;
}
