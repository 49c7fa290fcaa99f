.slot {
  display: grid;
  place-content: center;
  justify-items: center;
  gap: 0.35rem;
  min-height: 9rem;
  padding: 0.9rem;
  border: 1.5px dashed var(--input);
  border-radius: var(--radius);
  text-align: center;
  overflow-wrap: anywhere;
}

h3, p { margin: 0; font-size: 0.86rem }
h3 { font-size: 0.95rem }
.chosen { display: flex; align-items: center; gap: 0.3rem; color: var(--agrees); font-weight: 600 }
