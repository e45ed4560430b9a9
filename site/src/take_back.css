/* The icon goes over the words, so that a phone's field still has room for a long word. */
.take-back {
  flex-direction: column;
  gap: 0.1rem;
  height: 3rem;
  margin: 0;
  padding: 0 0.4rem;
  font-size: 0.75rem;
  line-height: 1.2;
}
