.welcome {
  display: grid;
  grid-template-columns: repeat(auto-fit, minmax(min(22rem, 100%), 1fr));
  align-items: center;
  align-content: center;
  gap: 2.5rem;
  max-width: 64rem;
  min-height: 100dvh;
  margin-inline: auto;
  padding: 2rem 1.25rem;
}

.name { display: flex; align-items: center; gap: 0.5rem; font-weight: 700; color: var(--primary-text) }
h1 { font-size: clamp(1.8rem, 4.5vw, 2.7rem); line-height: 1.12 }
ul { display: grid; gap: 1.1rem; margin: 0.75rem 0 0; padding: 0 }
li { display: flex; gap: 0.9rem; color: var(--muted-foreground) }
strong { display: block; color: var(--foreground) }
.stack :global(svg) { flex: none; width: 1.5rem; height: 1.5rem; color: var(--primary-text) }
