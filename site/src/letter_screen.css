.letter-tools, .letter { width: 100%; max-width: 48rem; margin-inline: auto }
.letter { font: 1.1rem/1.55 var(--font-heading) }
.letter p { max-width: none }
.letter > * + * { margin-top: 1.25rem }
.letterhead { padding-bottom: 1rem; border-bottom: 2px solid var(--primary) }
h1 { font-size: 1.6rem }

.outcome { padding-left: 1.125rem; border-left: 3px solid var(--ink); break-inside: avoid }
.outcome p { margin-block: 0.375rem 0 }
.outcome h2 { color: var(--ink); font-size: 1.2rem }
.source { color: var(--muted-foreground); font-style: italic }

@media screen {
  .letter {
    padding: clamp(1.25rem, 6vw, 4rem);
    border: 1px solid var(--border);
    background: var(--card);
    box-shadow: 0 8px 30px rgb(0 0 0 / 6%);
  }
}

@media print {
  .letter-tools { display: none }
}
