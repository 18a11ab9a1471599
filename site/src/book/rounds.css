section {
  display: grid;
  grid-template-columns: minmax(0, 1fr) auto;
  align-items: center;
  gap: 0.5rem;
  margin-top: 0.75rem;
  padding: 0.75rem;
  border-radius: 0.75rem;
  background: var(--paper);

  > :global(button) { min-height: 2.75rem; padding-inline: 1rem; font-size: 1rem; font-weight: 600 }
}

p { margin: 0 }

ol {
  grid-column: 1 / -1;
  display: grid;
  grid-template-columns: repeat(5, minmax(0, 1fr));
  gap: 0.25rem;
  margin: 0;
  padding: 0;
  list-style: none;

  &:not(:has(li)) { display: none }
}

li { display: grid; margin: 0 }

a {
  display: grid;
  align-content: space-between;
  padding: 0.3rem 0;
  border-radius: 0.5rem;
  background: white;
  line-height: 1.3;
  text-align: center;
  text-decoration: none;

  small { font-size: 0.75rem; text-decoration: underline }
  strong { font-size: 1.1rem }
}
