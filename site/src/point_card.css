.point { display: grid; gap: 0.75rem; scroll-margin-top: 4.5rem }
.point > * { margin-block: 0 }
.point > :global(.your-turn) { margin-top: 0.5rem }
.grievance { font-size: 1.05rem }

/* The questions, replies, findings and appeals hang from one line, in order. */
.thread { display: grid; margin: 0.25rem 0 0; padding: 1rem 0 0; border-top: 1px solid var(--border); list-style: none }
.thread:empty { display: none }
.thread li {
  position: relative;
  display: grid;
  gap: 0.25rem;
  margin: 0 0 0 0.375rem;
  padding: 0 0 1.375rem 1.25rem;
  border-left: 2px solid var(--border);
}
.thread p { margin: 0 }
.thread li:last-child { padding-bottom: 0; border-color: transparent }
.thread li > :first-child { margin-top: -0.3rem }
.thread li::before {
  content: "";
  position: absolute;
  left: -7px;
  width: 12px;
  height: 12px;
  border-radius: 50%;
  background: var(--ink, var(--primary));
}
.verdict { color: var(--ink) }
.question, .reply { --ink: var(--muted-foreground) }
