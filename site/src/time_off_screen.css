.columns { align-items: start }
.dates { display: flex; flex-wrap: wrap; align-items: start; gap: 1rem }
.dates > :global(*) { flex: 1 1 9rem }
.list:empty { display: none }

/* The look would space and align a row that has a button differently from one that has none. */
.absences > li { display: grid; grid-template-columns: auto minmax(0, 1fr) auto; gap: 0 0.75rem }
.absences > li > :global(*) { align-self: center }

.desk { grid-column: 2 / -1; display: grid; gap: 0.35rem; margin-top: 0.6rem }
.desk :is(h3, ul, li, p) { margin: 0; padding: 0 }
.desk h3 { font: 600 0.9rem var(--font-sans) }
.desk ul { display: grid; gap: 0.6rem }
.desk li { display: flex; flex-wrap: wrap; align-items: baseline; gap: 0.1rem 0.6rem }
.desk :is(a, .muted) { overflow-wrap: anywhere }
.desk .muted { font-size: 0.82rem }
