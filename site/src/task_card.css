article { gap: 0.6rem; padding: 1rem 1.1rem }
article :is(p, h3) { margin: 0 }
.mine { border-color: color-mix(in oklab, var(--primary) 45%, var(--card)) }

.heading, .foot { display: flex; justify-content: space-between; gap: 0.75rem }
.heading { align-items: start }
.heading > :global(.standings) { flex: none; flex-direction: column; align-items: end }
.foot > :global(button) { flex: none }
h3 { font-size: 1.05rem }
h3 a { color: inherit; text-decoration: none }
h3 a:hover { color: var(--primary-text); text-decoration: underline }

/* The task's own screen has the whole of a long request. */
.need {
  display: -webkit-box;
  overflow: hidden;
  overflow-wrap: anywhere;
  -webkit-box-orient: vertical;
  -webkit-line-clamp: 3;
}

.foot { align-items: center }
.whose, .allowances { color: var(--muted-foreground); font-size: 0.82rem; overflow-wrap: anywhere }
.whose strong { color: var(--foreground) }
.allowances { display: flex; flex-wrap: wrap; column-gap: 0.9rem }
