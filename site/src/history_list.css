ol, li, p { margin: 0; padding: 0 }
li { position: relative; display: flex; gap: 0.75rem; padding-bottom: 1.1rem }
li > div { display: grid; gap: 0.25rem; min-width: 0; padding-top: 0.3rem; overflow-wrap: anywhere }
.quote { padding-inline-start: 0.6rem; border-inline-start: 2px solid var(--border) }

/* A thread joins each portrait to the next. */
li:not(:last-child)::before {
  content: "";
  position: absolute;
  inset-block: 2.25rem 0.25rem;
  inset-inline-start: 1rem;
  border-inline-start: 1px solid var(--border);
}
