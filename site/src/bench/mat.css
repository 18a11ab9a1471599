figure { position: relative; min-height: 8.5rem; margin: 0; border-radius: 1rem; overflow: hidden }

canvas { position: absolute; inset: 0; width: 100%; height: 100% }

figcaption {
  position: absolute;
  inset: 0.8rem auto auto 1rem;
  width: 5.6rem;
  margin: 0;
  color: #10131f;
  font: 700 1.3rem/1.1 var(--font-heading);
}

.is-dark figcaption { color: white }

@container sideways (width > 0) {
  figure { min-height: 0; margin: 0.5rem 0 0.5rem 0.5rem }
  figcaption { inset: 0.6rem auto auto 0.75rem; font-size: 1.1rem }
}
