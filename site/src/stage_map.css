.map { display: grid; grid-template-columns: minmax(0, 1fr); gap: 0.625rem; margin: 0 }
.track { display: grid; grid-template-columns: minmax(0, 1fr) 8rem 8rem 6.75rem; align-items: center; margin: 0 }
.label { overflow: hidden; padding-right: 1.25rem; color: inherit; text-decoration: none; text-overflow: ellipsis; white-space: nowrap }
a.label:hover { text-decoration: underline }

.stop { display: flex; align-items: center }
.pill {
  display: inline-flex;
  gap: 0.3rem;
  align-items: center;
  padding: 0.15rem 0.65rem;
  border: 1px solid transparent;
  border-radius: 1rem;
  background: var(--wash);
  color: var(--ink);
  font-size: 0.85rem;
  font-weight: 600;
}
.waiting { border: 1px dashed var(--primary-text); color: var(--primary-text) }
.lock { display: flex }
.lock :global(svg) { width: 0.8rem; height: 0.8rem }

/* A finding that was appealed is drawn hollow, with an arrow to the next stage. */
.appealed .pill { border-color: var(--border); background: none; font-weight: 400 }
.appealed::after {
  content: "";
  flex: 1;
  height: 8px;
  margin-inline: 0.3rem;
  background: var(--input);
  clip-path: polygon(0 3px, calc(100% - 6px) 3px, calc(100% - 6px) 0, 100% 50%, calc(100% - 6px) 100%, calc(100% - 6px) 5px, 0 5px);
}

@media (max-width: 40rem) {
  .track { grid-template-columns: repeat(3, minmax(0, 1fr)); row-gap: 0.25rem }
  .label { grid-column: 1 / -1 }
}
