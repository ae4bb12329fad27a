.unsaved {
  position: fixed;
  z-index: 2;
  inset: auto 1rem 1rem;
  display: flex;
  align-items: center;
  gap: 0.75rem;
  width: fit-content;
  margin-inline: auto;
  padding: 0.7rem 1rem;
  border-radius: 10px;
  background: var(--foreground);
  color: var(--background);
  font-size: 0.875rem;
}

button { flex: none; color: inherit; text-decoration: underline; }
