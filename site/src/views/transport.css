.transport {
  display: flex;
  flex-wrap: wrap;
  align-items: center;
  gap: 0 0.75rem;
  font-variant-numeric: tabular-nums;
}
.track { display: flex; flex: 1; align-items: center; gap: 0.5rem; }
.track :global(input) { flex: 1; width: 0; min-width: 0; --primary: #8d1a28; accent-color: #8d1a28; }
.end { margin: 0; color: #76634a; font-size: 0.85rem; }
.moment { width: 11em; margin: 0; font-weight: 600; white-space: nowrap; }
