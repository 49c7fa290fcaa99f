.sidebar {
  position: sticky;
  top: 0;
  display: flex;
  flex-direction: column;
  gap: 1rem;
  height: 100dvh;
  padding: 1.25rem 0.75rem;
  overflow-y: auto;
  background: #0f1d30;
  color: #e8eef6;
}

.name {
  display: flex;
  align-items: center;
  gap: 0.65rem;
  margin: 0 0.6rem 0.5rem;
  font-size: 1.15rem;
  font-weight: 700;
  line-height: 1.15;
}

.name :global(svg) { width: 1.7rem; height: 1.7rem; color: #7cb8ff }
.name small { display: block; color: #a5b6cc; font-size: 0.82rem; font-weight: 400 }

nav { display: grid; gap: 0.2rem }

nav button {
  display: grid;
  justify-content: start;
  justify-items: start;
  gap: 0.15rem;
  padding: 0.6rem 0.7rem;
  border-radius: var(--radius);
  text-align: start;
  overflow-wrap: anywhere;
}

.pending { color: #a5b6cc; font-size: 0.82rem }

nav button:hover { background: #182a43 }
nav button[aria-current="true"] { background: #20375a }

.load { flex: none; margin: 0 0.6rem; background: #20375a }
.load:hover { background: #2a4873 }

footer { margin: auto 0.7rem 0; color: #a5b6cc; font-size: 0.8rem }

@media screen and (max-width: 760px) {
  .sidebar { position: static; flex-flow: row wrap; justify-content: space-between; height: auto; gap: 0.5rem; padding: 0.75rem }
  .name, .load { margin: 0 }
  nav { display: flex; order: 1; width: 100%; overflow-x: auto }
  nav button { flex: none; max-width: 14rem }
  footer { display: none }
}

@media print { .sidebar { display: none } }
