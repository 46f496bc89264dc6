@import "stet/look";

/* The blue of a ticking stripe, on unbleached linen. */
@palette { color: #2f5d8a; gray: warm }

:root {
  --radius: 10px;
  --font-size: 15px;
  --font-heading: "Iowan Old Style", "Palatino Linotype", Palatino, Georgia, serif;
}

/* The frame. */
.brand { font-family: var(--font-heading) }
nav .badge { background: var(--primary); color: var(--primary-foreground) }
h1 .badge { font-family: var(--font-sans); letter-spacing: normal }
main > .alert { max-width: none }
@media (width < 64rem) { .own-name { display: none } }

/* A screen that's one form or one small table is kept narrow. */
main:has(> .short-form, > .docket) { width: 100%; margin-inline: auto; padding-inline: 1rem }
main:has(> .short-form) { max-width: 38rem }
main:has(> .docket) { max-width: 50rem }
.docket + form, .docket + form textarea { max-width: none }

.draft button + button { margin-inline-start: .5rem }
.days-input { width: 8rem }
.amendments p { margin: 0; overflow-wrap: anywhere }
.shortages {
  display: grid;
  grid-template-columns: repeat(auto-fill, minmax(min(100%, 26rem), 1fr));
  gap: 1rem;
}

/* What's in a table's cells. */
.when { display: block }
.share { white-space: nowrap }
.sum { font-weight: 700 }
@media screen {
  .note-start {
    display: -webkit-box;
    -webkit-box-orient: vertical;
    -webkit-line-clamp: 2;
    overflow: hidden;
    overflow-wrap: anywhere;
    white-space: pre-line;
    margin: 0;
    font-size: .85rem;
    font-weight: 400;
  }
}
tr:has(.canceled) :is(.canceled, .figure), .canceled .figure {
  color: var(--muted-foreground);
  text-decoration: line-through;
}

/* Each kind of linen has its own color, wherever it's shown. */
.sheets { --cloth: light-dark(#c3daf0, #2c4d6e); --hem: #4f86ba }
.towels { --cloth: light-dark(#c9e4d6, #2a5344); --hem: #4c9a78 }
.pillowcases { --cloth: light-dark(#e2d6ef, #4c3c66); --hem: #9576bd }
.kind::before {
  content: "";
  display: inline-block;
  width: .7em;
  height: .7em;
  margin-inline-end: .5em;
  border-radius: 3px;
  background: var(--hem);
}

/* A small table of figures stays a table on a phone. */
.compact table { min-width: 0 !important; table-layout: auto !important }
@media (width < 40rem) {
  .docket { padding-inline: .5rem }
  .compact :is(th, td) { padding-inline: .25rem; font-size: .85rem }
  .compact th, .compact th * { font-size: .75rem; white-space: normal }
}

@media screen { .print-only { display: none } }
@media print { header :is(button, .button), .screen-only { display: none } }

.porch { --gap: 1.5rem; max-width: 26rem; margin-inline: auto; padding: 10vh 1rem 2rem }
.porch > hgroup { justify-items: center; text-align: center }
.porch > hgroup > svg {
  width: 3.5rem;
  height: 3.5rem;
  color: var(--primary-text);
  stroke-width: 1.25;
}

.sign-in { width: 100%; max-width: 24rem; margin-inline: auto }
.signed-out { visibility: hidden }
.sign-in-again { width: 26rem; border: 0; background: none; box-shadow: none }
.sign-in-again[open] { display: grid; gap: 1rem }
.sign-in-again > .row { order: -1 }
.sign-in-again::backdrop { background: var(--background) }
