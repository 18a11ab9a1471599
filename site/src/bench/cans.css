.cans {
  display: flex;
  justify-content: center;
  gap: clamp(0.1rem, 1.6vw, 1.5rem);
  margin: 0;
  padding: 0;
  list-style: none;
}

li { flex: 0 1 7.75rem; min-width: 0; margin: 0; display: grid; grid-template: 1fr auto / 100% }

.can {
  display: flex;
  flex-direction: column;
  align-items: center;
  justify-content: start;
  gap: 0;
  padding: 0.25rem 0;
  text-align: center;
  line-height: 1.25;
  touch-action: manipulation;

  svg { width: min(100%, 6.25rem); height: auto; transition: rotate 120ms, translate 120ms }
  &[aria-disabled=true] { opacity: 1; color: var(--muted-foreground) }
  &:hover svg { translate: 0 -3px }
  &:active svg { rotate: -14deg }
  .name { font-size: 0.92rem; font-weight: 600; white-space: normal }
  small { margin-top: auto; color: var(--muted-foreground) }
}

.counter {
  display: flex;
  align-items: center;
  justify-content: space-between;
  border: 1px solid var(--ink);
  border-radius: 2rem;
  background: white;

  button { border-radius: 2rem; touch-action: manipulation }
  output { font-size: 1.15rem; font-weight: 700; font-variant-numeric: tabular-nums }
  &.unused { border-color: var(--border); color: var(--muted-foreground) }
}

@media (width < 34rem) {
  .can .name { font-size: 0.75rem }

  /* There's no room for a plus, but the can does the same. */
  .counter button:last-child { display: none }
  .counter output { flex: 1; padding-right: 0.5rem; text-align: center }
}

@container sideways (width > 0) {
  .cans { gap: 0.2rem }
  .can svg { width: min(100%, 21dvh) }
  .can :is(.name, small) { font-size: 0.75rem }

  /* The plus gives its room to the minus, which has to suit a thumb. */
  .counter button { flex: none; width: 2.75rem; height: 2.75rem }
  .counter button:last-child { display: none }
  .counter output { flex: 1; font-size: 0.95rem; text-align: center }
}
