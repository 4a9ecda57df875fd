.next-turn {
  margin: 0 -1.1rem -1.1rem;
  padding: 0.8rem 1.1rem;
  border-top: 3px solid var(--beacon);
  background: var(--card);
}

.row { --gap: 0.35rem; outline: none; }
