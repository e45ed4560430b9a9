.key {
  display: flex;
  container-type: inline-size;
  justify-content: space-between;
  gap: 0;
  margin: 0;
  padding-top: 0.6rem;
  border-top: 1px solid var(--line);
}

.key div { display: grid; grid-template: 1.9rem auto / auto; place-items: center; gap: 0.1rem }
.key dd { margin: 0; font: 600 min(0.85rem, 2.9cqw) var(--serif); letter-spacing: 0.06em }

.key dt {
  display: grid;
  place-content: center;
  width: calc(11px + var(--weight) * 2px);
  height: calc(11px + var(--weight) * 2px);
  border-radius: 50%;
  background: var(--clay);
  color: #2a150a;
  font-size: 0.7rem;
  font-weight: 700;
}
