.pen {
  position: absolute;
  z-index: 2;
  left: var(--across);
  top: var(--down);
  width: 0.9rem;
  height: 0.9rem;
  min-height: 0;
  padding: 0;
  translate: -50% -50%;
  border-radius: 50%;
  background: var(--foam);
  opacity: 0;
  pointer-events: none;
}

.pen:focus { opacity: 1; }
