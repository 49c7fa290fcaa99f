.charts { display: grid; gap: 0.5rem }
.charts > header { display: flex; flex-wrap: wrap; align-items: center; gap: 0.5rem }
.hint { flex: 1; margin: 0; color: var(--muted-foreground); font-size: 0.8rem }

.legend {
  display: flex;
  justify-content: center;
  flex-wrap: wrap;
  gap: 0.2rem 0.9rem;
  margin: 0;
  padding: 0;
  color: var(--muted-foreground);
  font-size: 0.8rem;
  list-style: none;
}

.legend li { display: flex; align-items: center; gap: 0.35rem; margin: 0 }
.legend i { width: 1.1rem }
.key-flight { border-top: 2px solid var(--flight) }
.key-simulator { border-top: 2px solid var(--simulator) }
.key-recorded { border-top: 2px dotted var(--simulator) }
.key-band { height: 0.7rem; background: var(--band) }
.key-departs { height: 0.7rem; border-top: 2px solid var(--departs); background: var(--departs-wash) }
.key-gap { height: 0.7rem; background: var(--hatching) }
.key-dimmed { height: 0.7rem; box-shadow: 0 0 0 1px var(--border); background: var(--dimming) }
