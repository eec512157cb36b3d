.podium { display: flex; flex-wrap: wrap; align-items: center; gap: 0.5rem; }
.primary { min-width: 8rem; background: #8d1a28; color: #fff6e6; font-size: 1.05rem; font-weight: 600; }
