figure { margin: 0 }

svg { display: block; width: 100%; height: 7rem; border-radius: 0.6rem; background: #1d2236 }

polyline {
  fill: none;
  stroke: white;
  stroke-width: 3px;
  stroke-dasharray: 0 6;
  stroke-linecap: round;
  vector-effect: non-scaling-stroke;
}

figcaption { margin-top: 0.35rem; color: var(--muted-foreground); font-size: 0.75rem; line-height: 1.3 }
