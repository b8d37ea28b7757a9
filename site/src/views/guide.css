.guide {
  --strip-height: 1.75rem;
  display: flex;
  flex-direction: column;
  justify-content: space-between;
  gap: 0.75rem;
  padding: clamp(1rem, 2.5vw, 1.75rem);
}

.resting { border-color: var(--recent); background: color-mix(in srgb, var(--recent) 10%, var(--card)); }

h2 { font-size: clamp(1.375rem, 3vw, 2rem); }
.advice { margin-top: 0.5rem; font-size: 1.0625rem; }

.clocks { display: grid; grid-template-columns: repeat(3, 1fr); gap: 1rem; margin: 0.5rem 0; }
.clocks dt, .clocks small { color: var(--muted-foreground); font-size: 0.875rem; font-weight: 400; }
.clocks small { display: block; }

.clocks dd {
  margin: 0;
  font-size: clamp(1.5rem, 3.5vw, 2.5rem);
  font-variant-numeric: tabular-nums;
  font-weight: 600;
  line-height: 1.2;
}

.looked dd { color: var(--looking); }

.coaching { margin-top: auto; color: var(--looking); }

.exclusions { display: grid; gap: 0.5rem; padding-top: 0.75rem; border-top: 1px solid var(--border); }
.verdict { min-height: 2rem; }
