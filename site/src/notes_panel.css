.note { padding: 0.625rem 0.75rem; border-radius: var(--radius); background: light-dark(#fbf3d5, #332d17) }
