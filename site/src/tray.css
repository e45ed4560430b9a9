.tools { display: flex; align-items: center; gap: 0.4rem }
.tools span { flex: 1; font-size: 0.875rem }

.tray { display: flex; flex-wrap: wrap; align-content: start; gap: 0.4rem; min-height: 9.2rem }

.tray button {
  display: flex;
  flex: 1 0 auto;
  justify-content: center;
  gap: 1px;
  width: auto;
  height: 2.8rem;
  padding: 0.3rem 0.75rem 0.25rem;
  border: 1px solid var(--line);
  border-radius: var(--radius);
  background: var(--raised);
  font: 600 1rem/1.2 var(--serif);
}

.tray button:hover { border-color: var(--clay) }
.tray button[aria-pressed="true"] { border-color: #f0a56e; background: #553320 }

/* Each letter has a lump under it, as big as its weight. */
.tray span { display: grid; grid-template-rows: auto 1fr; place-items: center; height: 100% }

.tray span::after {
  content: "";
  width: calc(1px + var(--weight) * 1.35px);
  aspect-ratio: 1;
  border-radius: 50%;
  background: var(--clay);
}
