.race-head {
  display: flex;
  flex-wrap: wrap;
  align-items: baseline;
  justify-content: space-between;
  gap: 0.25rem 2rem;
  border-bottom: 1px solid var(--border);
}

nav { display: flex; gap: clamp(0.8rem, 3vw, 1.5rem); align-self: end; overflow-x: auto; white-space: nowrap }
a { padding-block: 0.7rem; font-size: 0.95rem; font-weight: 500; color: var(--muted-foreground); text-decoration: none }
a:hover, a[aria-current] { color: var(--foreground) }
a[aria-current] { box-shadow: inset 0 -3px var(--primary) }
