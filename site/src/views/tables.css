/* These have to fit beside the findings, so their words wrap. A phone has cards instead. */
@media (min-width: 761px) {
  section :global(:is(th, td)) { padding-inline: 0 0.75rem; font-size: 0.86rem }
  section :global(td.card-top) { white-space: normal }
  section :global(td.wrap) { min-width: 5rem; overflow-wrap: anywhere }
}

.no-rows { display: flex; flex-wrap: wrap; align-items: baseline; gap: 0 0.6rem }
.panel.no-rows > :is(h2, p.muted) { margin: 0 }
