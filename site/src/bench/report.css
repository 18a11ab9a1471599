.findings {
  display: grid;
  grid-template-columns: 1.5fr 1.4fr 1fr;
  align-items: center;
  gap: 0.75rem 1.5rem;
}

h3 { margin: 0; font: 700 0.95rem/1.25 var(--font-sans) }
p { margin: 0; font-size: 0.875rem; line-height: 1.35 }

.recipes { display: grid; grid-auto-rows: 1fr }

/* The two swatches touch, which is the hardest test of a match. */
.recipe {
  display: grid;
  grid-template: auto auto 1fr / 3rem minmax(0, 1fr);
  gap: 0.2rem 0.8rem;
  min-height: 5.25rem;

  h3 { padding-top: 0.3rem }
  .swatch { grid-row: span 3; border-radius: 0.6rem 0.6rem 0 0 }
  &:last-child .swatch { border-radius: 0 0 0.6rem 0.6rem }
}

.bar {
  display: flex;
  gap: 2px;
  height: 1.1rem;

  span { flex: 1; border-radius: 4px; box-shadow: inset 0 0 0 1px rgb(0 0 0 / 0.14) }
}

.note {
  padding: 0.9rem 1rem;
  rotate: -0.8deg;
  background: #fffdf6;
  box-shadow: 0 1px 2px rgb(0 0 0 / 0.15), 0 6px 14px -6px rgb(0 0 0 / 0.25);

  h3 { margin-bottom: 0.35rem; font: italic 700 1.1rem/1.2 var(--font-heading) }
}

@media (width < 44rem) {
  .findings { grid-template-columns: minmax(0, 1fr) }
}

@container sideways (width > 0) {
  .findings { grid-template: auto / repeat(2, minmax(0, 1fr)); gap: 0.6rem; padding: 0.25rem }
  .findings > :global(figure) { grid-column: span 2 }
  .recipe { grid-template-columns: 2rem minmax(0, 1fr); column-gap: 0.5rem }
  .note { padding: 0.6rem }
  .note h3 { font-size: 1rem }
  p { font-size: 0.8rem }
}
