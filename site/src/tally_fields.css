.counter {
  display: grid;
  grid-template-columns: 1fr auto 4.25rem auto;
  gap: .4rem;
  align-items: center;
  padding-block: .85rem;
  border-bottom: 1px solid var(--border);
}
.counter:first-child { padding-top: 0 }
.counter strong { font-size: 1.05rem }
.counter small { grid-column: 1 / -1 }
.counter small:empty { display: none }
.counter button { width: 3rem; height: 3rem; touch-action: manipulation }
.counter input {
  height: 3rem;
  padding-inline: 0;
  font-size: 1.4rem;
  font-weight: 600;
  text-align: center;
}
.counter :global(.field-error) { grid-column: 1 / -1; order: 1 }
