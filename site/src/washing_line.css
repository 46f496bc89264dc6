.washing-line { display: flex; gap: .75rem }

.zone {
  --rope: 2px solid color-mix(in oklab, var(--tone) 55%, transparent);
  flex-basis: 0;
  min-width: 15rem;
  padding-block: 1.1rem 1.25rem;
  border-radius: calc(var(--radius) * 1.4);
  background: color-mix(in oklab, var(--wash) 9%, var(--background));
}
.washing { --tone: var(--primary-text); --wash: #3f8ad6 }
.late { --tone: light-dark(#8a5a00, #e9b85a); --wash: #e0a020 }
.missing { --tone: light-dark(#b02a2a, #f29a92); --wash: #dc4a3d }

/* Color is kept for what needs attention. */
.zone:has(.bare) { --tone: var(--muted-foreground); --wash: #999 }

.heading { display: flex; gap: .75rem; align-items: center; padding: 0 1.1rem 1.1rem }
.heading h2 { margin: 0 }
.total { color: var(--tone); font-size: 2.6rem; font-weight: 600; line-height: 1 }
.ages { margin: 0; color: var(--muted-foreground); font-size: .85rem }
.bare {
  margin-top: 2.7rem;
  padding-top: 1.25rem;
  border-top: var(--rope);
  color: var(--muted-foreground);
  text-align: center;
}

.to-write-offs { display: block; margin-top: 1.25rem; color: var(--tone); text-align: center }

ul { display: flex; flex-wrap: wrap; row-gap: 1rem; margin: 0; padding: 0; list-style: none }
li { flex: 1 0 6.9rem }

.bag { display: grid; justify-items: center; color: inherit; text-decoration: none }
.bag:hover .cloth { filter: brightness(1.05) }
.bag:hover small { text-decoration: underline }

.tag {
  position: relative;
  display: grid;
  align-content: start;
  width: 100%;
  height: calc(2.7rem + 2px);
  border-bottom: var(--rope);
  line-height: 1.15;
  text-align: center;
}
.tag small { color: var(--muted-foreground) }

/* The two pegs. */
.tag::after {
  content: "";
  position: absolute;
  inset: auto calc(50% - 2.6rem) -7px;
  height: 14px;
  border-inline: 4px solid #b98d5a;
}

.cloth {
  width: 6.3rem;
  border-bottom: 3px solid var(--hem);
  background: var(--cloth);
  font-size: .78rem;
  font-weight: 500;
  line-height: 1.7rem;
  text-align: center;
  white-space: nowrap;
  print-color-adjust: exact;
}
.cloth:last-child { border-radius: 0 0 5px 5px }

@media (width < 52rem) {
  .washing-line { flex-direction: column-reverse }
  .zone { flex-basis: auto }
  .bare { margin-top: 0 }
}
