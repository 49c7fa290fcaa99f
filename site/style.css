@import "stet/look";

@palette { color: #1f66d0; gray: cool }

:root {
  --radius: 8px;
  --font-size: 15px;

  --card: light-dark(#fff, #121b29);
  --border: light-dark(#dde2ea, #253247);

  --flight: light-dark(#16233a, #e8eef6);
  --simulator: light-dark(#1673e6, #5aa9ff);
  --band: light-dark(#16233a18, #e8eef61f);
  --grid: light-dark(#16233a0f, #e8eef612);
  --departs: light-dark(#c22f24, #ff8b80);
  --departs-wash: light-dark(#e5484d1c, #ff6b6026);
  --agrees: light-dark(#14753f, #62d493);
  --gap: light-dark(#8a5a00, #f2bd54);
  --dimming: light-dark(#d9dee88c, #05080d99);
  --hatching: repeating-linear-gradient(135deg, #e0a020a0 0 1.5px, #e0a02018 1.5px 6px);
}

body { background: light-dark(#f3f5f9, #0b111a) }

.app { display: grid; grid-template-columns: 15rem minmax(0, 1fr) }
main { display: flex; flex-direction: column; gap: 0.75rem; padding: 1rem 1.5rem 3rem }

.panel {
  min-width: 0;
  padding: 0.9rem 1rem;
  border: 1px solid var(--border);
  border-radius: calc(var(--radius) + 2px);
  background: var(--card);
}

.panel tr, .panel th { --row-background: var(--card); background-color: var(--card) }
.panel > h2 { margin: 0 0 0.6rem; font-size: 1rem }

.panel > p.muted { margin: 0.5rem 0 0; font-size: 0.86rem }

/* An allowance or a fault, with its buttons. */
.entry { display: flex; align-items: start; padding: 0.55rem 0; border-top: 1px solid var(--border) }
.entry:last-child { padding-bottom: 0 }
.entry > div { flex: 1; min-width: 0; overflow-wrap: anywhere }
.entry h3 { margin: 0; font-size: 0.93rem }
.entry p { margin: 0; font-size: 0.86rem }

[data-status="agrees"], [data-verdict="agrees"], [data-verdict="allowed"] { --tone: var(--agrees) }
[data-verdict="traces_agree"], [data-verdict="traces_allowed"] { --tone: var(--agrees) }
[data-status="gap"], [data-verdict="incomplete"] { --tone: var(--gap) }
[data-status="departs"], [data-verdict="departs"], [data-verdict="faulty"] { --tone: var(--departs) }

.toned { color: var(--tone, var(--muted-foreground)); font-weight: 500 }
.verdict { display: inline-flex; align-items: center; gap: 0.35rem; color: var(--tone); font-size: 0.82rem }

@media screen and (max-width: 760px) {
  .app { display: block }
  main { padding: 0.75rem 0.6rem 2rem }
  .panel { padding: 0.75rem }
}

@media print {
  :root, .app { color-scheme: light }
  body { background: none }
  .app, main { display: block; padding: 0 }
}
