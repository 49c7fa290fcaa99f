.masthead { display: flex; flex-wrap: wrap; align-items: center; gap: 0.5rem 0.75rem }
.masthead hgroup { flex: 1 1 16rem; min-width: 0; margin: 0; overflow-wrap: anywhere }
.masthead h1 { margin: 0; font-size: 1.55rem }
.masthead p { margin: 0; color: var(--muted-foreground); font-size: 0.85rem }

.masthead :global(.verdict) {
  padding: 0.4rem 0.9rem;
  border-radius: 2rem;
  background: color-mix(in srgb, currentColor 11%, transparent);
  font-size: 0.95rem;
  font-weight: 600;
}

.compare { display: grid; gap: 0.75rem; align-items: start; grid-template-columns: minmax(0, 1fr) }
.compare > aside { display: grid; gap: 0.75rem; grid-template-columns: minmax(0, 1fr) }

@media (min-width: 1100px) {
  .compare { grid-template-columns: minmax(0, 1fr) 22rem }
  .compare > aside { order: 1 }
}

@media print { .masthead { display: none } }
