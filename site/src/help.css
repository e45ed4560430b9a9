h2 { outline: none }
h3 { font: 500 1.15rem var(--serif) }
p, h3 { margin: 0 }
