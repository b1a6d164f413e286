.welcome {
  display: grid;
  grid-template-columns: repeat(auto-fit, minmax(min(22rem, 100%), 1fr));
  gap: 3rem;
  align-items: center;
  align-content: center;
  max-width: 64rem;
  min-height: 100dvh;
  margin-inline: auto;
  padding: 2rem 1.25rem;
}
h1 { font-size: clamp(2rem, 5vw, 2.75rem); line-height: 1.1 }
.lead { margin-bottom: 1rem; font-size: 1.15rem }

.steps { display: grid; gap: 1.25rem; margin: 0; padding: 0; list-style: none }
.steps li { display: flex; gap: 0.875rem; margin: 0 }
