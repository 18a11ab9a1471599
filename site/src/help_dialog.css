h2 { outline: none }

ol {
  display: grid;
  grid-auto-flow: column;
  grid-auto-columns: 1fr;
  gap: 0.4rem;
  padding: 0;
  list-style: none;

  li { margin: 0; font-size: 0.75rem; white-space: nowrap; text-align: center }
  span { display: block; height: 3rem; margin-bottom: 0.2rem; border-radius: 0.5rem }
}
