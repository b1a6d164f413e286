ul { display: grid; gap: 0.5rem; margin: 0; padding: 0; list-style: none }
ul:empty { display: none }
li { margin: 0; overflow-wrap: anywhere }
.barred { gap: 0.125rem; color: var(--muted-foreground); font-size: 0.85rem }
