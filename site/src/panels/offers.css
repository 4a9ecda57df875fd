.offer { row-gap: 0.1rem; }
.outcome { flex-basis: 100%; }
