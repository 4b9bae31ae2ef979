/* The field takes the button's exact place, so that the text doesn't jump. */
button, textarea {
  display: block;
  width: calc(100% + 0.5rem);
  min-height: 0;
  margin: 0 0 0 -0.5rem;
  padding: 0.2rem 0.5rem;
  border: 0;
  border-radius: var(--radius);
  font: inherit;
  color: inherit;
  text-align: start;
  white-space: normal;
}

button { cursor: text; }
button:hover { background: var(--muted); box-shadow: inset 0 0 0 1px var(--border); }
textarea { resize: none; white-space: pre-wrap; }
