.bench { grid-area: bench; display: grid; align-content: start; gap: 0.6rem }
p { margin: 0 }
form { display: flex; flex-direction: row; align-items: stretch; gap: 0.5rem; max-width: none }

/* The completions open here. The room is always kept, so that no button moves from under a click. */
form { margin-bottom: var(--completions-height) }

form button { height: 3rem; margin: 0; padding-inline: 1.1rem }

form :global(input) {
  flex: 1;
  width: 0;
  height: 3rem;
  font: 600 1.3rem var(--serif);
  letter-spacing: 0.1em;
  text-transform: uppercase;
}

form :global(input::placeholder) { font-weight: 400; letter-spacing: 0; text-transform: none }
