/* The least height keeps the page from jumping while another tab's rounds load. */
.reasons { min-height: 100dvh }
h3 { margin-top: 0.75rem }

.round { display: grid; grid-template-columns: repeat(auto-fit, minmax(min(16rem, 100%), 1fr)); gap: 0.75rem; padding: 1rem }
.about { grid-column: 1 / -1; display: flex; align-items: start; justify-content: space-between; gap: 1rem }
.about .badge { flex: none }
.stand { padding: 0.6rem 0.75rem; border-radius: var(--radius); background: var(--muted); font-size: 0.9rem }
.stand.agrees { background: color-mix(in oklab, var(--success) 11%, var(--card)) }
.stand p { display: flex; align-items: center; gap: 0.4rem }
