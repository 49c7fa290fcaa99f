.copy-setup { grid-column: 1 / -1 }
.copy-setup > p.muted { margin: 0 }
.copy-setup .summary { margin-top: 0.75rem }

.summary { display: grid; gap: 0.5rem; overflow-wrap: anywhere }
.summary > * { margin: 0 }
.summary h3 { font-size: 0.93rem }
select { width: 100%; min-width: 0 }
