aside { --bar: var(--primary) }
.out { --bar: var(--muted-foreground) }

ol { display: grid; gap: 1rem; margin: 0; padding: 0 }
.standing { display: grid; grid-template-columns: 1.1rem auto minmax(0, 1fr); align-items: center; gap: 0.6rem }
.standing p { margin: 0; display: flex; justify-content: space-between; gap: 0.5rem }
.place { font-weight: 600; text-align: center; color: var(--muted-foreground) }
.points { white-space: nowrap; font-size: 0.9rem }

.bar { position: relative; height: 0.65rem; margin-block: 0.25rem; border-radius: 1rem; background: var(--muted) }
.bar span { position: absolute; inset-block: 0; border-radius: inherit }
.earned { background: var(--bar); print-color-adjust: exact }
.possible {
  background: repeating-linear-gradient(-45deg, var(--bar) 0 2px, transparent 2px 5px);
  opacity: 0.4;
  print-color-adjust: exact;
}

@media (prefers-reduced-motion: no-preference) {
  .bar span { transition: width 0.4s }
}

.legend, details { font-size: 0.875rem; color: var(--muted-foreground) }
.legend span { display: inline-block; width: 1.4rem; height: 0.65rem; margin-inline-end: 0.4rem; border-radius: 1rem }
.legend .possible { margin-inline-start: 1rem }
details p { margin-top: 0.5rem }
