.title { display: flex; align-items: center; gap: 0.75rem }
.swatch { width: 2.75rem; height: 2.75rem; border-radius: 50%; box-shadow: inset 0 0 0 1px rgb(0 0 0 / 0.14) }
small { color: var(--muted-foreground) }

h3 { margin: 0; font-size: 1.3rem; outline: none }
h4 { margin: 1.1rem 0 0.5rem; font-size: 1rem }
h5 { margin: 0; font: 700 0.9rem/1.3 var(--font-sans) }
p { margin: 0.5rem 0 0 }

ol { display: grid; gap: 0.75rem; margin: 0; padding: 0; list-style: none }

li { display: grid; grid-template: auto 1fr / 5rem minmax(0, 1fr); gap: 0.2rem 0.8rem; margin: 0 }

.colors { --spot-width: 2.75rem; grid-row: span 2; min-height: 4.5rem }

dl { display: grid; grid-template-columns: auto minmax(0, 1fr); align-content: start; gap: 0.1rem 0.6rem; margin: 0 }
dt { margin: 0; color: var(--muted-foreground); font-size: 0.875rem; font-weight: 400; line-height: 1.35 }
dd { margin: 0 }

@media (width < 34rem) {
  li { grid-template-columns: 3.75rem minmax(0, 1fr) }
  .colors { --spot-width: 2.25rem }
}
