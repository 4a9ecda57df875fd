.lane-card { --gap: 0.4rem; padding: 0.6rem 0.8rem; border: 1px solid var(--border); border-radius: var(--radius); }
.lane-card:has(> p > .problem) { border-color: var(--hazard); }
.lane-card.late { border-color: var(--beacon); }
.lane-card > p { display: flex; flex-wrap: wrap; justify-content: space-between; column-gap: 1rem; }
