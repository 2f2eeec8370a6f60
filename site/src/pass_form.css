fieldset { display: flex; flex-wrap: wrap; gap: 0.4rem; padding: 0; border: 0 }
legend { margin-bottom: 0.4rem; padding: 0 }

.choice {
  position: relative;
  display: flex;
  align-items: center;
  gap: 0.5rem;
  padding: 0.45rem 0.7rem;
  border: 1px solid var(--border);
  border-radius: var(--radius);
  cursor: pointer;
}
.choice:has(:checked) {
  border-color: var(--primary-text);
  box-shadow: inset 0 0 0 1px var(--primary-text);
  background: color-mix(in oklab, var(--primary) 9%, var(--card));
}
.choice:has(:focus-visible) { outline: 2px solid var(--ring); outline-offset: 2px }
.receivers .choice { flex-wrap: wrap; width: 100% }
.receivers small { margin-inline-start: auto }

/* The whole chip is the radio button. */
.asks input { position: absolute; inset: 0; width: 100%; height: 100%; opacity: 0; cursor: pointer }
