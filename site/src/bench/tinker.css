.trial { display: grid; grid-template-columns: 2.9fr 1fr; align-items: center; gap: 0.75rem 1.5rem }

strong { color: var(--ink); font-size: 1.3rem }

@media (width < 44rem) {
  .trial { grid-template-columns: minmax(0, 1fr) }
  .panel > footer p { flex-basis: 100% }
}

@container sideways (width > 0) {
  .trial { grid-template-columns: minmax(0, 1fr); gap: 0.5rem; align-self: start }
  .trial :global(figure svg) { height: 3rem }
  .panel > footer p { flex-basis: 3rem }
  strong { font-size: 1rem }
}
