.routes { position: absolute; inset: 0; cursor: crosshair; touch-action: none; }
svg { position: absolute; inset: 0; width: 100%; height: 100%; }

.route, .stroke {
  fill: none;
  stroke: var(--foam);
  stroke-linecap: round;
  stroke-linejoin: round;
  vector-effect: non-scaling-stroke;
}

.route { stroke-width: 2; stroke-dasharray: 0.1 8; opacity: 0.5; }
.stroke { stroke-width: 2.5; }

/* A buoy on the very edge is held inside the sea, where it can still be grabbed. */
.buoy {
  position: absolute;
  z-index: 1;
  left: clamp(1rem, var(--across), 100% - 1rem);
  top: clamp(1rem, var(--down), 100% - 1rem);
  translate: -50% -50%;
  cursor: grab;
  touch-action: none;
}

.buoy:hover { background: var(--foam); color: var(--deep-water); }

.hint {
  position: absolute;
  z-index: 1;
  inset: auto 0.5rem 0.6rem;
  margin: 0;
  color: #c5dde2;
  font-size: 0.875rem;
  text-align: center;
  text-shadow: 0 0 4px var(--deep-water), 0 0 8px var(--deep-water);
  pointer-events: none;
}

@media (max-width: 760px) {
  .hint { bottom: 0.3rem; font-size: 0.75rem; }
}
