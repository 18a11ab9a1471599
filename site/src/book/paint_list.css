p { margin: 0 }
.totals { font-size: 1.1rem; font-weight: 700 }
.muted { margin-bottom: 0.75rem; font-size: 0.85rem }

.paints {
  :global(:is(th, td):first-child) { width: 100% }
  :global(td:last-child) { font-weight: 700 }
}

.paint {
  display: grid;
  grid-template-columns: auto auto 1fr;
  align-items: center;
  gap: 0 0.6rem;
}

.swatch {
  grid-row: span 2;
  width: 1.9rem;
  height: 1.9rem;
  border-radius: 50%;
  box-shadow: inset 0 0 0 1px rgb(0 0 0 / 0.14);
}

.name { color: var(--ink); font-weight: 600 }
small { color: var(--muted-foreground) }

/* It's a border, which high contrast keeps. */
.bar { grid-column: 2 / -1; min-width: 2px; border-top: 0.4rem solid var(--ink); border-radius: 0.2rem }

@media (width < 34rem) {
  .paints :global(:is(th, td)) { padding-inline: 0.3rem; white-space: normal }
  .totals { font-size: 1rem }
  .paints :global(th) { font-size: 0.75rem }
  .paint { grid-template-columns: auto minmax(0, 1fr); column-gap: 0.45rem; line-height: 1.2 }
  .swatch { grid-row: span 3; width: 1.6rem; height: 1.6rem }
  .name { justify-self: start; white-space: normal; text-align: start }
}
