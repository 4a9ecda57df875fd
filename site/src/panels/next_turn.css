.next-turn {
  margin: 0 -1.1rem -1.1rem;
  padding: 0.8rem 1.1rem;
  border-top: 3px solid var(--beacon);
  background: var(--card);
}

.row { --gap: 0.35rem; outline: none; }

/* Where there's room, the buttons stay in reach however far the steps are scrolled. */
@media (min-width: 860px) and (min-height: 600px) {
  .next-turn { position: sticky; bottom: -1.1rem; box-shadow: 0 -6px 16px #0000001a; }
}
