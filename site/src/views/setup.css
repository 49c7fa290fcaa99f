.setup { display: grid; gap: 0.75rem; grid-template-columns: minmax(0, 1fr) }
.figures { display: grid; gap: 1rem; align-items: start; grid-template-columns: repeat(auto-fit, minmax(9rem, 1fr)) }
.input { width: 9rem }
select { width: 100%; min-width: 7rem; max-width: 14.5rem }

@media (min-width: 1100px) {
  .setup { grid-template-columns: minmax(0, 1fr) minmax(0, 3fr) }
  .channels { grid-column: 1 / -1 }
}
