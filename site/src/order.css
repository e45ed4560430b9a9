.order { grid-area: order; display: grid; grid-template-columns: 1fr auto; gap: 0.25rem 0.5rem; align-items: baseline }
h2 { margin: 0; font-size: 1.05rem; line-height: 1.2 }
p { margin: 0; color: var(--muted-foreground); font-size: 0.8rem }
ul, #outlook { grid-column: 1 / -1 }
ul { display: flex; gap: 0.3rem; margin: 0; padding: 0; list-style: none }
li { flex: 1 1 0; margin: 0 }

.tile {
  display: grid;
  place-content: center;
  gap: 0;
  width: 100%;
  height: 2.75rem;
  padding: 0 0.15rem;
  border: 1px solid #8a6a3a;
  border-radius: var(--radius);
  background: var(--raised);
  text-align: center;
  white-space: nowrap;
}

button.tile:enabled:hover { border-color: var(--clay) }
button.tile[aria-pressed="true"] { border-color: #f0a56e; background: #553320 }
.placed { border-color: var(--line); background: none; color: var(--success) }
b { font: 600 min(1rem, 3.4vw) / 1.2 var(--serif) }
small { font-size: min(0.8rem, 3.3vw); line-height: 1.2; font-variant-numeric: tabular-nums }
#outlook { line-height: 1.2 }
