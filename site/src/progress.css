.marks { display: flex; flex-wrap: wrap; gap: 0.25rem }
.mark {
  display: grid;
  place-items: center;
  width: 1.5rem;
  height: 1.5rem;
  border-radius: 50%;
  background: var(--wash);
  color: var(--ink);
  font-size: 0.75rem;
  font-weight: 600;
}
.mark :global(svg) { width: 0.875rem; height: 0.875rem }
.open { border: 1px dashed var(--primary-text); color: var(--primary-text) }
