.offer { display: grid; grid-template-columns: auto 1fr; gap: 0 0.5rem; align-items: center; justify-items: start }
.offer > small { grid-column: 1 / -1; max-width: 20rem; padding-bottom: 0.25rem; white-space: normal }
