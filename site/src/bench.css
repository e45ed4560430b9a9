.bench { grid-area: bench; display: grid; align-content: start; gap: var(--bench-gap) }
p { align-content: end; margin: 0; line-height: 1.2; outline: none }
form { display: flex; flex-direction: row; align-items: stretch; gap: 0.5rem; max-width: none }

/* The completions open here. The room is always kept, so that no button moves from under a click. */
form { margin-bottom: var(--completions-height); anchor-name: --word-form }

form button { height: 3rem; margin: 0; padding-inline: 1.1rem }

form :global(input) {
  flex: 1;
  width: 0;
  height: 3rem;
  font: 600 1.3rem var(--serif);
  letter-spacing: 0.1em;
  text-transform: uppercase;
}

form :global(input::placeholder) { font-weight: 400; letter-spacing: 0; text-transform: none }

@media (max-width: 28rem) {
  form { gap: 0.35rem }
  form button { padding-inline: 0.7rem }
  form :global(input) { padding-inline: 0.5rem; font-size: max(1rem, 4.6vw); letter-spacing: 0.03em }
}
