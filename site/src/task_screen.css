.move {
  display: flex;
  flex-wrap: wrap;
  align-items: start;
  gap: 1rem;
  border-color: color-mix(in oklab, var(--person) 55%, var(--card));
  background: color-mix(in oklab, var(--person) 9%, var(--card));
}
.move > :global(.face) { width: 3rem; height: 3rem; font-size: 1.05rem }
.move > .stack { flex: 1 1 14rem; min-width: 0; --gap: 0.4rem }
.need { font-size: 1.05rem }

.sides { display: grid; grid-template-columns: minmax(0, 1fr); align-items: start; gap: 2rem }
@media (width > 64rem) { .sides { grid-template-columns: minmax(0, 2fr) minmax(0, 1fr) } }
.sides > .stack:last-child { --gap: 0.6rem; padding-top: 1.2rem }
.notes { margin-bottom: 0.75rem }
.days { --gap: 1.25rem }
