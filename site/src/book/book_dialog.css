.book {
  width: min(44rem, 100% - 1rem);
  max-width: none;
  max-height: calc(100dvh - 1rem);
  padding: 0 1.25rem 1.25rem;
  scroll-padding-top: 5rem;
}

/* However far the book is scrolled, it can be closed. */
header {
  position: sticky;
  top: 0;
  z-index: 3;
  display: flex;
  align-items: center;
  gap: 0.5rem;
  margin: 0;
  padding: 0.6rem 0;
  background: inherit;

  button { min-height: 2.75rem }
}

h2 { flex: 1; margin: 0; font-size: 1.45rem; outline: none }

[role=status] { display: flex; align-items: center; gap: 0.5rem; margin: 0 }

@media (width < 34rem) {
  .book { padding-inline: 0.75rem }
}
