.editor { display: grid; gap: 0.6rem; border-color: var(--primary); box-shadow: 0 0 0 3px color-mix(in srgb, var(--primary) 15%, transparent) }
.editor h2, .editor p, .editor footer { margin: 0 }
.editor p { font-size: 0.86rem }
.slider { display: flex; align-items: center; gap: 0.5rem; color: var(--muted-foreground) }
.slider input { flex: 1; min-width: 0 }
.link { justify-self: start; font-size: 0.86rem }
.ends { display: grid; grid-template-columns: repeat(2, minmax(0, 1fr)); gap: 0.6rem }
