.strip {
  --height: 1.5rem;
  --token: 1.75rem;
  padding: 0.4rem var(--token) 0.4rem 0;
  font-size: 0.75rem;
}
.strip.large { --height: 3rem; --token: 2.1rem; font-size: 0.9rem }

.track {
  position: relative;
  display: flex;
  height: var(--height);
  border-radius: 5px;
  background: color-mix(in oklab, var(--foreground) 7%, transparent);
}

.segment {
  position: relative;
  display: flex;
  flex-wrap: wrap;
  overflow: hidden;
  align-items: center;
  justify-content: center;
  border-radius: 5px;
  background-color: var(--fill, var(--person));
  box-shadow: inset 1px 0 var(--card), inset -1px 0 var(--card);
  color: var(--on-person);
  font-weight: 600;
  line-height: 1.3;
  isolation: isolate;
}

/* A caption that doesn't fit beside this wraps to a second line, out of sight. That uncovers the
   holder's initial. */
.segment::before { content: ""; width: 1px; height: 100% }
.segment:not(.over, .off)::after {
  content: attr(data-initial);
  position: absolute;
  inset: 0;
  display: grid;
  place-content: center;
}
.segment > span {
  z-index: 1;
  padding-inline: 0.3em;
  border-radius: 3px;
  background: var(--fill, var(--person));
  white-space: nowrap;
}
.segment.off { color: var(--foreground); font-weight: 400 }

/* With months of weekends, the gaps between segments would hide their colors. */
.dense .segment { border-radius: 0; box-shadow: none }
.dense .segment::after { display: none }

.due-line, .late-days, .token { position: absolute; pointer-events: none }
.due-line { inset-block: -0.4rem; width: 2px; margin-left: -1px; background: var(--foreground) }
.late-days { right: 0; bottom: -0.4rem; height: 0.25rem; background: var(--destructive) }
.token { top: 50%; display: flex; translate: 3px -50% }
.token > :global(.face) {
  width: var(--token);
  height: var(--token);
  box-shadow: 0 0 0 2px var(--card), 0 1px 5px #0005;
  font-size: 0.85em;
}

.labels, .legend { color: var(--muted-foreground); font-size: 0.8rem }
.labels { position: relative; height: 1.2rem; margin-block: 0.5rem }
.labels > span { position: absolute; white-space: nowrap }

.legend { display: flex; flex-wrap: wrap; gap: 0.25rem 1rem; margin: 0; padding: 0 }
.legend li { display: flex; align-items: center; gap: 0.4rem; margin: 0 }
.legend :is(.over, .off) {
  --person: #b5afa8;
  width: 1.1rem;
  height: 0.8rem;
  border-radius: 3px;
  background-color: var(--fill, #cfcac4);
}
.due-key { width: 2px; height: 0.9rem; background: var(--foreground) }
.late-key { width: 1.1rem; height: 0.25rem; background: var(--destructive) }

.strip, .legend { print-color-adjust: exact }
