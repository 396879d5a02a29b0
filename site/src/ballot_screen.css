.races { display: grid; grid-template-columns: repeat(auto-fill, minmax(min(24rem, 100%), 1fr)); gap: 1.25rem }
.race { border-top: 4px solid var(--primary) }
h2 { font-family: var(--font-heading); font-size: 1.6rem }
ul { display: grid; grid-template-columns: 1fr 1fr; gap: 0.6rem; margin: 0 0 auto; padding: 0 }
li { display: flex; align-items: center; gap: 0.5rem; overflow-wrap: anywhere }
.progress { min-height: 3.5rem; padding-top: 1rem; border-top: 1px solid var(--border) }
.progress p { flex: 1 }
.so-far { width: 100% }

/* Half a phone's width would break long names into syllables. */
@media (max-width: 32rem) {
  .several-seats { grid-template-columns: 1fr }
}
