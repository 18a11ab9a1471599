p { margin: 0 }
.totals { font-size: 1.1rem; font-weight: 700 }
.muted { margin-bottom: 0.75rem; font-size: 0.85rem }

.paints {
  :global(:is(th, td):first-child) { width: 100% }
  :global(td:last-child) { font-weight: 700 }
}

.paint {
  display: grid;
  grid-template-columns: auto auto 1fr;
  align-items: center;
  gap: 0 0.6rem;
}

.swatch {
  grid-row: span 2;
  width: 1.9rem;
  height: 1.9rem;
  border-radius: 50%;
  box-shadow: inset 0 0 0 1px rgb(0 0 0 / 0.14);
}

.name { color: var(--ink); font-weight: 600 }
small { color: var(--muted-foreground) }

/* It's a border, which high contrast keeps. */
.bar { grid-column: 2 / -1; min-width: 2px; border-top: 0.4rem solid var(--ink); border-radius: 0.2rem }
