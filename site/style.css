@import "stet/look";

/* The page is always light and nearly gray, since a tinted surround changes how a paint looks. */
@palette { color: #2b3350; gray: warm }

:root {
  --font-heading: "Iowan Old Style", "Palatino Linotype", Palatino, Georgia, serif;
  --radius: 12px;
  --ink: #252b42;
  --paper: #f5f2ec;
}

/* Without `only`, a browser that darkens pages would do so, and pale paints with them. */
:root, .light { color-scheme: only light }

/* Whatever a view paints keeps its color in high contrast, which would otherwise blank it. */
[style*="background-color"] { forced-color-adjust: none }

main {
  display: grid;
  grid-template: minmax(17rem, 1fr) auto / minmax(0, 1fr);
  min-height: 100dvh;
  color: var(--ink);
  background: var(--paper);
}

.outdoors {
  position: relative;
  container-type: size;
  background: #2b3350;

  > header {
    position: absolute;
    inset: 0 0 auto;
    display: flex;
    justify-content: space-between;
    align-items: start;
    padding: 1rem 1.5rem;
    color: white;
    text-shadow: 0 1px 6px rgb(20 30 60 / 0.55);
  }

  h1 { font-size: clamp(1.2rem, 2.3cqw, 2.1rem); color: inherit }
  hgroup p { color: inherit; font-size: 0.9rem }
}

.tools {
  display: flex;
  gap: 0.4rem;

  button { border: 0; color: white; background: rgb(20 28 56 / 0.45); box-shadow: none }
  button:hover { background: rgb(20 28 56 / 0.7) }
  button:focus-visible { outline: 2px solid white }
}

.bench {
  display: grid;
  grid-template-columns: clamp(14rem, 42vw - 12rem, 22rem) minmax(0, 1fr);
  gap: 1rem 2rem;
  width: min(100%, 80rem);
  min-height: 20rem;
  margin-inline: auto;
  padding: 1.1rem 1.5rem;
}

/* Each thing that can be beside the mat has a heading, a middle and a row of buttons. */
.panel {
  display: grid;
  grid-template: auto 1fr auto / minmax(0, 1fr);
  align-items: center;
  gap: 0.5rem;

  > header { display: flex; flex-wrap: wrap; align-items: baseline; gap: 0 1rem }
  > footer { display: flex; flex-wrap: wrap; align-items: center; justify-content: end; gap: 0.5rem }
  > :is(header, footer) p { margin: 0; color: var(--muted-foreground) }
  > footer p { flex: 1 1 6rem; line-height: 1.25 }
  > footer button { min-height: 2.6rem; padding-inline: 1rem; font-size: 1rem; font-weight: 600 }
  h2 { margin: 0; font-size: 1.45rem; outline: none }
}

/* In their usual corner, toasts would cover the bench's buttons. */
.toasts { --toasts-inset: 4.5rem 1rem auto auto }

/* The sky keeps one height here, and the mat takes up the slack. */
@media (width < 56rem) {
  main { grid-template-rows: min(56vw + 3.5rem, max(45dvh, 15rem)) 1fr }
  .outdoors > header { padding: 0.6rem 0.9rem }
  .bench { grid-template: 1fr auto / minmax(0, 1fr); gap: 0.75rem; padding: 0.75rem }
}

@media (width < 34rem) {
  .outdoors hgroup p { font-size: 0.8rem }
  .tools { gap: 0.25rem }
  .tools button { padding-inline: 0.55rem }
  .panel > footer p { font-size: 0.8rem }
  .panel > footer button { padding-inline: 0.7rem }
}

/* On an upright phone, a failed save would cover the patch that it's about. So it's at the foot, and
   the buttons can be scrolled clear of it. */
@media (orientation: portrait) and (width < 34rem) {
  .toasts.has-save-warning { --toasts-inset: auto 1rem 0.5rem auto; font-size: 0.8rem }
  main:has(.has-save-warning) .bench { padding-bottom: 6rem }
}

/* A phone that's held sideways has the sky and the mat beside the panel, and only the panel's middle
   scrolls. This is the only place that says what counts as sideways. */
@media (orientation: landscape) and (height <= 30rem) and (34rem <= width < 64rem) {
  :root { --sky-width: min(43vw, 96dvh) }

  /* A media query can't be given a name, but a container can. So a view's own sheet asks
     `@container sideways (width > 0)`, which only matches while this does. */
  main { container: sideways / inline-size }

  /* The sky is as high as a rainbow of its width, with the header above that. */
  main {
    grid-template: calc(0.525 * var(--sky-width) + 3.25rem) minmax(0, 1fr) / var(--sky-width) minmax(0, 1fr);
    height: 100dvh;
  }

  main:not(:has(#mat)) .outdoors { grid-row: span 2 }

  .outdoors {
    > header { padding: 0.3rem 0.3rem 0 0.5rem }
    h1 { font-size: clamp(0.8rem, 4.8cqw, 1.2rem) }
    hgroup p { margin: 0; font-size: 0.7rem; line-height: 1.2 }
  }

  .tools {
    gap: 0.15rem;

    button { width: 2.5rem; padding: 0 }
    .wide-only { display: none }
  }

  /* Where four buttons would crowd the title, the last hangs in the corner beside the rainbow. */
  @container (width < 22rem) {
    .tools { position: relative }
    .tools button:last-child { position: absolute; top: calc(100% + 0.15rem); right: 0 }
  }

  .bench { display: contents }

  .bench > .panel {
    grid-area: 1 / 2 / -1;
    grid-template-rows: auto minmax(0, 1fr) auto;
    gap: 0.3rem;
    padding: 0.5rem;

    > :not(header, footer) { max-height: 100%; overflow: hidden auto }
    > :is(header, footer) p { font-size: 0.8rem; line-height: 1.25 }
    > footer p { flex-basis: 3rem }
    > footer button { min-height: 2.75rem; padding-inline: 0.6rem; font-size: 0.85rem }
    > footer svg { display: none }
    h2 { font-size: 1.2rem }
  }

  /* Messages lie on the foot of the mat. */
  .toasts, #notices {
    --toasts-inset: auto auto 0.25rem 0.25rem;

    inset: var(--toasts-inset);
    width: calc(var(--sky-width) - 0.5rem);
    font-size: 0.8rem;
  }
}
