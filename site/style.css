@import "stet/look";

@palette { color: #4338ca; gray: warm }

:root {
  --radius: 0.6rem;
  --font-heading: "Iowan Old Style", Charter, "Bitstream Charter", Georgia, serif;
}

h1 { font-size: 1.9rem }
h1, h2, h3 { overflow-wrap: anywhere }
h2 { font-size: 1.15rem }

/* Text that someone typed keeps its line breaks. */
.written { white-space: pre-wrap; overflow-wrap: anywhere }

/* The frame */
main > form { max-width: none }
dialog.roomy { width: 39rem }
.brand { font-family: var(--font-heading); font-size: 1.15rem; font-weight: 700 }
nav .badge { background: var(--primary); color: var(--primary-foreground) }
.account-link {
  display: flex;
  align-items: center;
  gap: 0.5rem;
  color: inherit;
  text-decoration: none;
}

/* Just wider than a phone, the bar has no room for these. */
@media (48rem < width < 60rem) { .shell > header nav svg, .account-link .wide-only { display: none } }

/* People. The reader has the one dark color. Red is kept for lateness, so nobody has that. */
[class*="color-"] { --on-person: #1c1917 }
.color-0 { --person: light-dark(#4338ca, #6159e6); --on-person: white }
.color-1 { --person: #f5c04a }
.color-2 { --person: #5cc9b8 }
.color-3 { --person: #f3a6c8 }
.color-4 { --person: #7dbcf0 }
.color-5 { --person: #b5d35c }
.color-6 { --person: #f7a26b }
.color-7 { --person: #c7a6ee }
.color-8 { --person: #79cc8a }
.color-9 { --person: #cdb08c }
.color-10 { --person: #a5b4c6 }
.color-11 { --person: #9fe2ee }
.face { flex: none; background: var(--person); color: var(--on-person) }
.named {
  display: inline-flex;
  align-items: center;
  gap: 0.5rem;
  min-width: 0;
  overflow-wrap: anywhere;
}
.named > .face { width: 1.65rem; height: 1.65rem; font-size: 0.65rem }

.standings { display: inline-flex; flex-wrap: wrap; gap: 0.3rem }
.away { font-weight: 600 }
.pass-by { display: block; font-size: 0.82rem; overflow-wrap: anywhere }

/* Days beyond an allowance are hatched, so that they don't depend on color. */
.over { background-image: repeating-linear-gradient(135deg, transparent 0 4px, #0006 4px 6px) }

/* Days off are pale and dotted. */
.off {
  --fill: color-mix(in oklab, var(--person) 22%, var(--card));
  background-image: radial-gradient(var(--person) 1px, transparent 1.3px);
  background-size: 5px 5px;
}

/* These tables wrap to keep every column in sight. A word in a name is only broken if it's huge. */
:is(.shares, .totals) :is(th, th *, td) { min-width: 0; white-space: normal }
:is(.shares, .totals) .name { max-width: 14rem; overflow-wrap: break-word }
.shares :is(th, td) { padding-inline: 0.5rem }

/* On a phone, a name has a line of its own above its figures, which leave out the turns. */
@media (width < 40rem) {
  .shares :is(table, thead, tbody) { display: block }
  .shares tr { display: grid; grid-template-columns: repeat(5, minmax(0, 1fr)) }
  .shares :is(th, td) { height: auto; padding: 0.3rem 0.1rem }
  .shares tr > :nth-child(2), .shares thead tr > :first-child { display: none }
  .shares tbody tr > :first-child { grid-column: 1 / -1; padding-bottom: 0; border-bottom: 0 }
}

/* Signing in */
.porch { max-width: 28rem; padding-top: 10vh }
main .brand {
  display: flex;
  align-items: center;
  gap: 0.5rem;
  font-size: 1.3rem;
  text-decoration: none;
}
.signed-out { visibility: hidden }
.sign-in-again { width: 26rem; border: 0; background: none; box-shadow: none }
.sign-in-again[open] { display: grid; gap: 1rem }
.sign-in-again > .row { order: -1 }
.sign-in-again::backdrop { background: var(--background) }
fieldset[name=code] { display: contents }
