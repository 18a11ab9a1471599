canvas { position: absolute; inset: 0; width: 100%; height: 100% }

.remark {
  /* This is one unit of the scene's coordinates, as stage.stet works it out. */
  --unit: min(100cqw / 860, 100cqh / 480);

  position: absolute;
  left: calc(50% - 262 * var(--unit));
  bottom: calc(72 * var(--unit) + 0.5rem);
  translate: -32%;
  margin: 0;
  padding: 0.4em 0.8em;
  border-radius: 0.9em;
  background: white;
  box-shadow: 0 2px 8px rgb(20 30 60 / 0.3);
  font: italic 700 clamp(0.75rem, 16 * var(--unit), 1.3rem) / 1.2 var(--font-heading);
  white-space: nowrap;
  transform-origin: 32% 130%;
  transition: scale 250ms cubic-bezier(0.3, 1.6, 0.6, 1);

  @starting-style { scale: 0 }

  &::after {
    content: "";
    position: absolute;
    top: calc(100% - 1px);
    left: calc(32% - 0.4em);
    border: 0.4em solid transparent;
    border-top: 0.6em solid white;
  }
}
