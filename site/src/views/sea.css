.sea {
  position: relative;
  overflow: hidden;
  border-radius: 14px;
  background:
    radial-gradient(90% 70% at 38% -12%, rgb(96 214 226 / 0.42), transparent 70%),
    linear-gradient(#0b4b66, #08344d 42%, #061f33);
  user-select: none;
  -webkit-user-select: none;
}

canvas {
  position: absolute;
  inset: 0;
  width: 100%;
  height: 100%;
  pointer-events: none;
}

.note-tag {
  position: absolute;
  translate: -50% -50%;
  padding: 0.1rem 0.55rem;
  border: 1px solid;
  border-radius: 1rem;
  background: rgb(var(--deep-water-rgb) / 0.78);
  font: 600 clamp(0.7rem, 1.3vw, 1rem) / 1.4 var(--font-heading);
  white-space: nowrap;
  pointer-events: none;
  transition: left 0.25s linear, top 0.25s linear, color 0.4s, margin 0.4s;
}

/* A few fish would be hidden by their tag. */
.note-tag.raised { margin-top: -2rem; }

@media (max-width: 760px) {
  .note-tag { margin-top: -1.4rem; padding: 0 0.3rem; }
  .note-tag.raised { margin-top: -1.1rem; }
}

/* A ring spreads from a voice as it's born. */
.note-tag::after {
  content: "";
  position: absolute;
  inset: 50% auto auto 50%;
  width: min(13rem, 25vw);
  aspect-ratio: 1;
  translate: -50% -50%;
  border: 2px solid;
  border-radius: 50%;
  opacity: 0;
}

@media (prefers-reduced-motion: no-preference) {
  .note-tag::after { animation: bloom 1.6s ease-out; }
}

@keyframes bloom {
  from { scale: 0.1; opacity: 0.9; }
}
