.step { display: grid; flex: 1; gap: 0.3rem; min-width: 0; scroll-margin-block: 1rem; }
.line { display: flex; align-items: center; gap: 0.5rem; }
.where { flex: 1; min-width: 0; line-height: 1.3; overflow-wrap: anywhere; }
.done { display: flex; flex-wrap: wrap; align-items: center; column-gap: 0.4rem; color: var(--muted-foreground); font-size: 0.78rem; }
.driven strong { color: var(--muted-foreground); font-weight: 500; }
select { flex: none; width: 7.6rem; }

.marker {
  flex: none;
  width: 1.6rem;
  height: 1.6rem;
  padding: 0;
  border: 2px solid var(--route);
  border-radius: 50%;
  background: color-mix(in srgb, var(--route) 30%, transparent);
  font-size: 0.75rem;
  font-weight: 700;
  text-align: center;
}

.driven .marker { border-style: dashed; background: none; }
.line .marker[aria-pressed="true"] { border: 2px solid var(--navy); background: var(--beacon); color: var(--navy); }

.refill { display: flex; align-items: center; gap: 0.4rem; color: var(--primary-text); font-size: 0.78rem; }

/* Where the buttons scroll with the steps, a new last step brings them into view too. */
@media (max-width: 859px), (max-height: 599px) {
  .step { scroll-margin-bottom: 12rem; }
}
