.groups { display: grid; grid-template-columns: minmax(0, 1fr); gap: 2rem }
.nothing { max-width: none; padding: 1.25rem; border: 1px dashed var(--input); border-radius: var(--radius) }

.summary { display: grid; gap: 0.5rem 1rem; align-items: center; justify-items: start; color: inherit; text-decoration: none }
.summary > :global(*) { margin: 0 }
.summary:hover { border-color: var(--primary) }
h3 { font-size: 1.05rem; overflow-wrap: anywhere }

@media (min-width: 40rem) {
  .summary { grid-template-columns: minmax(0, 1fr) fit-content(40%) }
  .summary > :global(:nth-child(even)) { justify-self: end }
}
