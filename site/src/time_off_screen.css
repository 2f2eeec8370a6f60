.columns { align-items: start }
.dates { display: flex; flex-wrap: wrap; align-items: start; gap: 1rem }
.dates > :global(*) { flex: 1 1 9rem }
.list:empty { display: none }
