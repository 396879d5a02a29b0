.slate, ul { display: grid; gap: 0.6rem }
.slate { width: 100% }
ul, p { margin: 0; padding: 0 }
li { display: grid; grid-template-columns: auto minmax(0, 1fr); gap: 0.6rem; overflow-wrap: anywhere }
.mark { display: flex; align-items: center; height: 1lh }
.seats-left { font-weight: 600; color: var(--muted-foreground) }
ul + .seats-left { margin-top: 0.5rem }
