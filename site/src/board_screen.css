.board {
  display: grid;
  grid-template-columns: repeat(auto-fit, minmax(min(24rem, 100%), 1fr));
  align-items: start;
  gap: 2rem;
}
.others { gap: 2rem }
.pile { gap: 0.75rem; min-width: 0 }
.empty { padding-block: 1.75rem; border: 1px dashed var(--border); border-radius: var(--radius) }
.count {
  margin-inline-start: 0.5rem;
  color: var(--muted-foreground);
  font: 500 0.95rem var(--font-sans);
}
