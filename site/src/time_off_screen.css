.columns { align-items: start }
.dates { display: flex; flex-wrap: wrap; align-items: start; gap: 1rem }
.dates > :global(*) { flex: 1 1 9rem }
.list:empty { display: none }

/* The look would space and align a row that has a button differently from one that has none. */
.absences > li { display: grid; grid-template-columns: auto minmax(0, 1fr) auto; gap: 0 0.75rem }
.absences > li > :global(*) { align-self: center }
