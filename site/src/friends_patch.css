h2 { outline: none }
h3 { margin: 0 0 0.25rem; font: 700 0.95rem/1.25 var(--font-sans) }
strong { display: block; margin-top: 0.6rem; font-size: 1.1rem }
button { min-height: 2.75rem }

/* The words go under the colors where there's no room beside them. */
.sent { display: flex; flex-wrap: wrap; align-items: center; gap: 1rem }
.sent > :last-child { flex: 2 1 13rem }

.colors { --spot-width: 4.5rem; flex: 1 1 9rem; height: 7rem }
