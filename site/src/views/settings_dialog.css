.weight {
  display: grid;
  grid-template-columns: 6rem 1fr 2rem;
  align-items: center;
  gap: 0.75rem;
  margin: 0;
  font-weight: 400;
}

.start-over { margin-inline-end: auto; }
