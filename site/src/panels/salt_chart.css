figure { margin: 0.2rem 0 0; }
svg { display: block; width: 100%; overflow: visible; }

polygon {
  fill: color-mix(in srgb, var(--route) 25%, var(--background));
  stroke: var(--route);
  stroke-width: 1.5px;
  stroke-linejoin: round;
}

.short { --route: var(--destructive); }

figcaption {
  display: flex;
  justify-content: space-between;
  margin-top: 0.25rem;
  color: var(--muted-foreground);
  font-size: 0.75rem;
}
