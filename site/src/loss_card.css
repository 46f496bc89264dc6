.loss {
  display: grid;
  grid-column: 1 / -1;
  grid-template-columns: repeat(auto-fit, minmax(min(100%, 24rem), 1fr));
  gap: 1rem 3rem;
  align-items: start;
}
h2 { font-size: 1.25rem }
p { margin: 0 }
details { padding-block: 0; border: 0 }
.key { margin-bottom: .75rem; font-size: .85rem }

.gaps {
  --day-width: 3.6rem;
  display: grid;
  grid-template-columns: repeat(auto-fill, minmax(var(--day-width), 1fr));
  gap: .3rem;
  margin: 0;
}
.with-years { --day-width: 5.6rem }
.gaps > div {
  display: block;
  padding: .3rem .1rem;
  border: 1px solid var(--border);
  border-radius: calc(var(--radius) * .7);
  text-align: center;
}
dt { color: var(--muted-foreground); font-size: .75rem }
dd { margin: 0; overflow-wrap: anywhere }
.smallest { background: color-mix(in oklab, var(--primary) 12%, var(--card)) }
.smallest dd { font-weight: 700 }
