.spread { position: absolute; inset: auto 9rem 0.9rem 1rem; pointer-events: none; }
.folded { position: absolute; inset: auto auto 0.5rem 0.5rem; display: none; }

.legend {
  display: flex;
  flex-wrap: wrap;
  gap: 0.2rem 1rem;
  margin: 0;
  padding: 0;
  color: var(--muted-foreground);
  font-size: 0.78rem;
}

.folded .legend { display: grid; gap: 0.5rem; color: inherit; font-size: inherit; }

li { display: flex; align-items: center; gap: 0.4rem; margin: 0; }
span { width: 1.5rem; height: 0.5rem; border: 1px solid var(--asphalt); }
.cleared { background: linear-gradient(90deg, #3d8bfd 33%, #51b948 0 66%, #a873f5 0); }
.late { background: radial-gradient(circle, var(--beacon) 2px, var(--navy) 2.5px 3.2px, #3d8bfd 3.6px) 0 50% / 9.5px 9.5px; }
.missed { background: repeating-linear-gradient(90deg, var(--hazard) 0 5px, white 0 9px); }
.bridge { width: 1.2rem; height: 0.75rem; border-radius: 2px; background: #ffd43b; }

@media (max-width: 859px) {
  .spread { display: none; }
  .folded { display: block; }
}
