.masthead { display: flex; flex-wrap: wrap; align-items: center; gap: 0.5rem 0.75rem }
.masthead hgroup { flex: 1 1 16rem; min-width: 0; margin: 0; overflow-wrap: anywhere }
.masthead h1 { margin: 0; font-size: 1.55rem }
.masthead p { margin: 0; color: var(--muted-foreground); font-size: 0.85rem }

.masthead :global(.verdict) {
  padding: 0.4rem 0.9rem;
  border-radius: 2rem;
  background: color-mix(in srgb, currentColor 11%, transparent);
  font-size: 0.95rem;
  font-weight: 600;
}

.views, .view { margin: 0 }
.view { padding: 0 }

@media print { .masthead, .views { display: none } }
