.welcome {
  display: grid;
  grid-template-columns: repeat(auto-fit, minmax(min(22rem, 100%), 1fr));
  align-content: center;
  align-items: center;
  gap: 2rem 3rem;
  max-width: 64rem;
  min-height: 100dvh;
  margin-inline: auto;
  padding: 2rem 1.25rem;
}

.welcome > .stack { gap: 1.5rem; --picture-width: 6rem }
h1 { margin: 0; font-size: clamp(2rem, 5vw, 3rem); line-height: 1.1 }

.how-it-works { display: grid; gap: 0.9rem; margin: 0 0 1.25rem; padding: 0; list-style: none }
.how-it-works li { display: flex; gap: 0.75rem }
.how-it-works :global(svg) { flex: none; width: 1.3rem; height: 1.3rem; color: var(--primary-text) }
