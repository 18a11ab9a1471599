@import "stet/look";

/* The page is always light and nearly gray, since a tinted surround changes how a paint looks. */
@palette { color: #2b3350; gray: warm }

:root {
  --font-heading: "Iowan Old Style", "Palatino Linotype", Palatino, Georgia, serif;
  --radius: 12px;
  --ink: #252b42;
  --paper: #f5f2ec;
}

main {
  display: grid;
  grid-template: minmax(17rem, 1fr) auto / minmax(0, 1fr);
  min-height: 100dvh;
  color: var(--ink);
  background: var(--paper);
}

.outdoors {
  position: relative;
  container-type: size;
  background: #2b3350;

  > header {
    position: absolute;
    inset: 0 0 auto;
    display: flex;
    justify-content: space-between;
    align-items: start;
    padding: 1rem 1.5rem;
    color: white;
    text-shadow: 0 1px 6px rgb(20 30 60 / 0.55);
  }

  h1 { font-size: clamp(1.2rem, 2.3cqw, 2.1rem); color: inherit }
  hgroup p { color: inherit; font-size: 0.9rem }
}

#scene { position: absolute; inset: 0; width: 100%; height: 100% }

.bench { min-height: 19rem }
