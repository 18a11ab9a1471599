section { grid-column: 1 / -1 }

ul {
  display: grid;
  grid-template-columns: repeat(7, minmax(0, 1fr));
  gap: clamp(0.25rem, 1.2vw, 1rem);
  margin: 0;
  padding: 0;
  list-style: none;
}

ul.few { grid-template-columns: repeat(3, minmax(0, 12rem)); justify-content: center }

li { margin: 0 }

.sample {
  display: grid;
  grid-template-columns: 100%;
  gap: 0;
  width: 100%;
  padding: 0;
  text-align: center;
  line-height: 1.25;

  &:hover .colors { translate: 0 -3px }
  strong { margin-top: 0.4rem; font-size: clamp(0.9rem, 2vw, 1.25rem) }
  small { color: var(--muted-foreground); font-size: clamp(0.7rem, 1.5vw, 0.85rem) }
}

.colors { --spot-width: min(70%, 4.5rem); height: 7rem; transition: translate 120ms }

@media (width < 34rem) {
  .panel > footer p { flex-basis: 100% }
  ul { grid-template-columns: repeat(4, minmax(0, 1fr)); gap: 0.75rem 0.5rem }
  .colors { height: 5.5rem }
}

@container sideways (width > 0) {
  ul { grid-template-columns: repeat(4, minmax(0, 1fr)); gap: 0.4rem; padding-top: 3px }
  .colors { --spot-width: 11dvh; height: 16dvh }
  .panel > .few + footer p { flex-basis: 100% }
}
