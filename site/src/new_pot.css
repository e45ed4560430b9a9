.new-pot { width: 50rem; scroll-padding-bottom: 11rem }
form { max-width: none; gap: 0.75rem }
h2, h3 { margin: 0 }

.forms { display: grid; grid-template-columns: repeat(4, minmax(0, 1fr)); gap: 0.4rem }

.forms label, .book label {
  display: flex;
  flex-direction: column;
  gap: 0.2rem;
  border: 1px solid var(--line);
  border-radius: var(--radius);
  cursor: pointer;
}

.forms label { align-items: center; padding: 0.5rem 0.2rem; text-align: center }
:is(.forms, .book) label:has(:checked) { border-color: var(--clay); background: #3d2a1e }
label > span { display: flex; align-items: center; gap: 0.3rem }
.picture { width: 100%; max-width: 5.5rem; height: auto }

h3 { font: 500 1.15rem var(--serif) }
.book { display: grid; grid-template-columns: repeat(auto-fill, minmax(14rem, 1fr)); gap: 0.4rem }
.book label { padding: 0.45rem 0.6rem }
.book label:has(:disabled) { border-style: dashed; opacity: 0.6; cursor: not-allowed }
.form { margin-left: auto; color: var(--muted-foreground) }
.words { color: var(--cream); font: 600 0.75rem var(--serif) }
.best :global(svg) { margin-right: 0.25rem }

/* The book makes the dialog scroll on a small screen, and what's beside Start has to stay in view. */
.pinned {
  position: sticky;
  bottom: -1.5rem;
  display: grid;
  gap: 0.6rem;
  margin-bottom: -1.5rem;
  padding-block: 0.6rem 1rem;
  border-top: 1px solid var(--line);
  background: var(--popover);
  box-shadow: 0 -0.6rem 0.6rem -0.4rem #0008;
}

.pinned > * { margin: 0 }
footer { display: flex; justify-content: end; gap: 0.5rem }
