.title { display: grid; padding-block: 0.3rem; overflow-wrap: anywhere; white-space: normal }
.title a { color: inherit; font-weight: 600; text-decoration: none }
.title a:hover { color: var(--primary-text); text-decoration: underline }
.holders { width: clamp(14rem, 32vw, 26rem); max-width: 100% }
