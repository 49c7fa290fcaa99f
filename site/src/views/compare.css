.compare, aside, .evidence {
  display: grid;
  gap: 0.75rem;
  align-items: start;
  grid-template-columns: minmax(0, 1fr);
}

aside { outline: none }

@media (min-width: 1240px) {
  .compare { grid-template-columns: minmax(0, 1fr) 22rem }

  /* It stays in sight, so that a chart far down the page can be watched while its offset is slid. */
  aside { position: sticky; top: 0.5rem; order: 1; max-height: calc(100dvh - 1rem); margin: -3px; padding: 3px; overflow-y: auto }
}
