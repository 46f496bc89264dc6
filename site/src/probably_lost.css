.probably-lost {
  --tone: light-dark(#b02a2a, #f29a92);
  display: grid;
  grid-template-columns: 1fr 2fr;
  gap: .9rem 2rem;
  align-items: center;
  padding: 1.1rem;
  border: 1px solid var(--border);
  border-radius: calc(var(--radius) * 1.4);
  background: var(--card);
}
.has-loss { border-color: var(--tone) }

h2 { margin: 0; font-size: 1.25rem }
p, dd { margin: 0; color: var(--muted-foreground); font-size: .85rem }

dl { display: flex; flex-wrap: wrap; gap: .75rem; margin: 0 }
dl > div { display: block; flex: 1 }
dt { color: var(--foreground); white-space: nowrap }
.lost { font-size: 2.6rem; font-weight: 600; line-height: 1.15 }
.some { color: var(--tone) }
.early { grid-column: 1 / -1 }

@media (width < 52rem) { .probably-lost { grid-template-columns: 1fr } }
