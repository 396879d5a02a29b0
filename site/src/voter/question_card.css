.question { --gap: 1.25rem; outline: none }

/* The least height keeps the buttons still from one statement to the next. */
.words { display: grid; align-content: start; gap: 0.75rem; min-height: 10.5rem }
p { margin: 0 }

.choices { display: grid; grid-template-columns: 2fr 2fr 1fr; gap: 0.75rem }
.choices button { min-height: 3.5rem; font-size: 1.1rem }
.notes { display: grid; gap: 0.6rem; padding-top: 1rem; border-top: 1px solid var(--border); font-size: 0.875rem; color: var(--muted-foreground) }
.keys > span { margin-inline-end: 1rem }

@media (max-width: 32rem) {
  .choices { grid-template-columns: 1fr 1fr }
  .choices .skip { grid-column: span 2; min-height: 2.75rem }
}
