.picker { display: grid; gap: 0.4rem; }
