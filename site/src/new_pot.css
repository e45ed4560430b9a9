.new-pot { width: 40rem }
form { max-width: none }

.forms { display: grid; grid-template-columns: repeat(4, minmax(0, 1fr)); gap: 0.4rem }

.forms label {
  display: flex;
  flex-direction: column;
  align-items: center;
  gap: 0.2rem;
  padding: 0.5rem 0.2rem;
  border: 1px solid var(--line);
  border-radius: var(--radius);
  text-align: center;
  cursor: pointer;
}

.forms label:has(:checked) { border-color: var(--clay); background: #3d2a1e }
.forms span { display: flex; align-items: center; gap: 0.3rem }
.picture { width: 100%; height: auto }
