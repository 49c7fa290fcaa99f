.actions, .report { max-width: 60rem; margin-inline: auto }
.actions { display: flex; flex-wrap: wrap; justify-content: end; gap: 0.5rem; margin-bottom: 0.75rem }

.report { padding: clamp(0.9rem, 4vw, 2.75rem); overflow-wrap: anywhere }
.report header p { margin: 0 }
.report header :global(.verdict) { font-size: 1.1rem; font-weight: 600 }
h2 { margin: 0 0 0.6rem; font-size: 1.7rem }

section { margin-top: 1.6rem }
h3 { margin: 0 0 0.3rem; font-size: 1.05rem; break-after: avoid }
section p { margin: 0.3rem 0 0; font-size: 0.86rem }

.scroller { overflow-x: auto }
table { width: 100%; margin: 0; font-size: 0.86rem }
th, td { height: auto; padding: 0.35rem 0.9rem 0.35rem 0; vertical-align: top }

/* A long word breaks, and leaves the other columns room for short ones. Seven of these fit on A4. */
td { min-width: 5.5rem }

.traces { display: grid; gap: 0.5rem }

@media print {
  .actions { display: none }
  .report { max-width: none; padding: 0; border: 0; print-color-adjust: exact }
  .scroller { overflow: visible }
  .traces { display: block }
}
