.welcome {
  display: grid;
  grid-template-columns: repeat(auto-fit, minmax(min(20rem, 100%), 1fr));
  place-content: center;
  align-items: center;
  gap: 2rem 5rem;
  max-width: 60rem;
  min-height: 90dvh;
  margin-inline: auto;
  padding: 1.5rem;
}
.headline { font: 700 clamp(1.9rem, 5vw, 2.7rem) / 1.1 var(--font-heading) }
.picture { display: flex; gap: 2px; font-size: 0.85rem; font-weight: 600; text-align: center }
.picture > span {
  flex: auto;
  padding: 0.8rem 0.5rem;
  border-radius: 5px;
  background-color: var(--person);
  color: var(--on-person);
}
