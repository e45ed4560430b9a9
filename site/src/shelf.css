.shelf { margin-top: 2rem; outline: none }

ul {
  display: grid;
  grid-template-columns: repeat(auto-fill, minmax(12rem, 1fr));
  gap: 1.5rem 0;
  margin: 0;
  padding: 0;
  list-style: none;
}

li { margin: 0; font-size: 0.8rem; color: var(--muted-foreground) }
li > :not(.picture) { margin: 0.35rem 0.75rem 0 }
h3 { color: var(--cream); font: 500 1.05rem var(--serif) }
.delivery { color: var(--cream) }
details, summary { padding: 0; border: 0; font-size: inherit }
.row { gap: 0; margin-inline: 0.2rem }

/* Each pot stands on its own stretch of one long plank. */
.picture {
  display: block;
  width: 100%;
  height: auto;
  padding-inline: 8%;
  background: linear-gradient(transparent 91%, #80593a 91%, #6a4930 97%, #3d2a1c 97%);
}
