.ending {
  grid-area: bench;
  display: grid;
  align-content: center;
  gap: 0.8rem;
  padding: 1.25rem 1.5rem;
  border: 1px solid var(--line);
  border-radius: 18px;
  background: var(--raised);
}

h2 { font-size: 1.7rem; outline: none }
p { margin: 0 }

.inscription { color: #cdb69b; font: italic 0.95rem/1.45 var(--serif) }

.glazes { display: flex; flex-wrap: wrap; gap: 0.5rem 0.25rem }
.glazes button { display: grid; justify-items: center; gap: 0.4rem; width: 3.7rem; padding: 0.3rem 0; font-size: 0.75rem }
.glazes [aria-pressed="true"] span { outline: 2px solid var(--cream); outline-offset: 2px }

.glazes span {
  width: 2.1rem;
  height: 2.1rem;
  border-radius: 50%;
  background: radial-gradient(circle at 33% 28%, #fff9, #fff0 35%, #0005), var(--glaze);
}
