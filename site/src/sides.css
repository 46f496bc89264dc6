.sides { display: grid; flex: 1; grid-template-columns: 1fr 1fr; gap: .5rem }

.word {
  display: grid;
  align-content: start;
  padding: .65rem .8rem;
  border: 1px dashed var(--input);
  border-radius: var(--radius);
  overflow-wrap: anywhere;
}
.word.given {
  border-color: transparent;
  background: color-mix(in oklab, var(--primary) 12%, var(--card));
}
.word small { color: var(--muted-foreground) }
.word q { font-size: .9rem }
