/* style.css has the rules for a narrow screen. */
.readings { grid-area: readings; align-self: center }
.readings, dl { display: grid; grid-template-columns: 1fr; gap: 0.6rem; margin: 0 }
dl > div { display: block }
dt { color: var(--muted-foreground); font-size: 0.72rem; letter-spacing: 0.12em; text-transform: uppercase }
dd { margin: 0; color: var(--muted-foreground); font-size: 0.85rem; white-space: nowrap }
b { color: var(--cream); font: 500 2rem/1.1 var(--serif); font-variant-numeric: lining-nums tabular-nums }
progress { width: 100%; height: 0.35rem }
p { font-size: 0.875rem; line-height: 1.45 }
