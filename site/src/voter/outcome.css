.outcome {
  padding: clamp(1.1rem, 4vw, 2.25rem);
  border-top: 4px solid var(--primary);
  background: color-mix(in oklab, var(--primary) 6%, var(--card));
}

h2 { font-size: clamp(1.45rem, 3.5vw, 2.1rem); line-height: 1.2 }
.stats { display: grid; grid-template-columns: repeat(auto-fit, minmax(7rem, 1fr)) }
