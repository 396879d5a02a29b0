/* The least height keeps the page from jumping while another tab's rounds load. */
.reasons { grid-column: 1 / -1; align-content: start; min-height: 100dvh }
h3 { margin-top: 0.75rem }

.pair { display: grid; grid-template-columns: repeat(auto-fit, minmax(min(18rem, 100%), 1fr)); gap: 0.75rem }
select { min-width: 0; text-overflow: ellipsis }

.round { display: grid; gap: 0.75rem; padding: 1rem }
.round > div, .stand p { margin: 0 }
.about { display: grid; justify-items: start; align-content: start; gap: 0.4rem }
.stand { padding: 0.6rem 0.75rem; border-radius: var(--radius); background: var(--muted); font-size: 0.9rem }
.stand.agrees { background: color-mix(in oklab, var(--success) 11%, var(--card)) }
.stand p { display: flex; align-items: center; gap: 0.4rem }

@media (min-width: 48rem) {
  .round { grid-template-columns: 4fr 3fr 3fr }
}
