.typing { width: min(36rem, 100vw - 2rem); padding-bottom: 0; }
p { margin: 0; overflow-wrap: anywhere; }

/* Any eight chords fit. A longer text scrolls, so that the reason for refusing it stays in sight. */
textarea { min-height: 0; max-height: 7rem; font-size: 1rem; resize: none; }

/* The buttons stay on the screen however long a quoted word is. */
footer { position: sticky; bottom: 0; padding-bottom: 1.5rem; background: var(--popover); }
