.outcome { background: color-mix(in oklab, var(--primary) 6%, var(--card)); outline: none }
.stats { display: grid; grid-template-columns: repeat(auto-fit, minmax(7rem, 1fr)); margin-block: 0.5rem 0 }
.outcome .crowded { font-size: 1.2rem; line-height: 1.3 }
