/* The two parts of the road, with the new junction between them. */
.parts { display: flex; }

.parts span {
  position: relative;
  flex-basis: 0;
  padding: 0.2rem 1.3rem;
  background: var(--asphalt);
  color: white;
  text-align: center;
  white-space: nowrap;
}

.parts span + span::before {
  content: "";
  position: absolute;
  inset: calc(50% - 1rem) auto auto -1rem;
  box-sizing: border-box;
  width: 2rem;
  height: 2rem;
  border: 3px solid var(--asphalt);
  border-radius: 50%;
  background: var(--beacon);
}
